// Frames and shapes, whose styles lie under those of the paragraphs in them.
part of runs

fn Reader.shape_context(self, shape: Id) -> Context {
  if @kind == :text {
    // A text frame is told from a drawing by having a common style.
    graphic = @named(shape, "draw:style-name", "graphic")
    is_frame = graphic.any(style => not @styles.is_automatic(style))
      or (graphic.is_empty() and @tree.name(shape) is "draw:frame" | "office:annotation")
    if is_frame {
      return @with_and_without(@with_classes(shape, @passed_on(graphic), "graphic"))
    }
  }

  Context { chains: @shape_chains(shape, 1), shape }
}

// Either a shape's own style or its classes may be taken to come first.
fn Reader.with_classes(self, shape: Id, own: Chain, family: Str) -> Alternatives {
  attribute = if family == "graphic" { "draw:class-names" } else { "presentation:class-names" }
  classes = @classes(shape, family, attribute)
  var orders: Alternatives = [own + classes]
  orders.push_unique(classes + own)
  orders
}

fn Reader.shape_chains(self, shape: Id, list_level: Int) -> Alternatives {
  text = @named(shape, "draw:text-style-name", "paragraph")
  graphic = @with_classes(shape, @named(shape, "draw:style-name", "graphic"), "graphic")
  presentation = @with_classes(shape, @presentation_chain(shape, list_level), "presentation")
  stacked(stacked([text], graphic), stacked(presentation, [@styles.defaults_under("graphic")]))
}

// A slide's outline names only the style of its first level. The others are found by their names.
fn Reader.presentation_chain(self, shape: Id, list_level: Int) -> Chain {
  chain = @named(shape, "presentation:style-name", "presentation")
  for at, style in chain {
    master = @tree.attribute(style, "style:name")?.strip_suffix("-outline1") else continue
    deeper = @styles.chain(@tree, "presentation", "{master}-outline{list_level}")
    if not deeper.is_empty() { return chain[..at] + deeper }
  }

  chain
}
