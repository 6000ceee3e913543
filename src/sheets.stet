// What sets a spreadsheet's cells apart from those of other tables.
part of runs

// What's known of a spreadsheet's sheets. Other documents have none.
data Workbook {
  lists: SheetLists,
  current_sheet: Size? = none,    // The position of the one that's being read.
  filled: List<FilledCell> = [],  // Those of all the sheets so far, in order.
  drop_downs: Map<DropDown, List<Area>> = Map(),
}

// A cell that isn't empty, and where its copies are.
data FilledCell { sheet: Int, area: Area, element: Id }

// A drop-down may turn out to offer it.
fn Workbook.record_filled(edit self, cell: Cell) {
  sheet = @current_sheet else panic("only a sheet's cells are recorded")
  @filled.push(FilledCell { sheet, area: cell.area, element: cell.element })
}

fn Reader.sheet_chain(self, style_name: Str) -> Chain {
  @cell_chain(style_name) + @styles.defaults_under("table-cell")
}

// A cell may be shown in its usual style, or with another on top of that, which either the style's
// own conditions or the sheet's conditional formats apply.
fn Reader.sheet_cell_context(
  self,
  cell: Cell,
  style_names: [Text?],
  formats: ConditionalFormats,
) -> Context {
  applied = formats.styles_in(cell.area)
  var chains = Alternatives()
  for style_name in style_names {
    usual = @sheet_chain(style_name else "Default")
    chains.push_unique(usual)
    for condition in usual.flat_map(style => @tree.children_named(style, "style:map")) {
      chains.push_unique(@named(condition, "style:apply-style-name", "table-cell") + usual)
    }

    for name in applied { chains.push_unique(@cell_chain(name) + usual) }
  }

  // A number's or a formula's text is made again on loading, which would lose a span.
  is_computed = @tree.attribute(cell.element, "table:formula") is not none
    or (@tree.attribute(cell.element, "office:value-type") else "string") != "string"
  Context { chains, spans: if is_computed { :nowhere } else { :only_in_paragraph } }
}
