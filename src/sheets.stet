// What sets a spreadsheet's cells apart from those of other tables.
part of runs

fn Reader.sheet_chain(self, style_name: Str) -> Chain {
  @styles.chain(@tree, "table-cell", style_name) + @styles.defaults_under("table-cell")
}

fn Reader.sheet_cell_context(self, cell: Id, style_name: Str, applied: [Text]) -> Context {
  usual = @sheet_chain(style_name)
  conditions = usual.flat_map(style => @tree.children_named(style, "style:map"))
  var chains: Alternatives = [usual]
  for condition in conditions {
    chains.push_unique(@named(condition, "style:apply-style-name", "table-cell") + usual)
  }

  for name in applied {
    chains.push_unique(@styles.chain(@tree, "table-cell", name) + usual)
  }

  // A number's or a formula's text is made again on loading, which would lose a span.
  is_computed = @tree.attribute(cell, "table:formula") is not none
    or (@tree.attribute(cell, "office:value-type") else "string") != "string"
  Context { chains, spans: if is_computed { :nowhere } else { :only_in_paragraph } }
}
