// Charts, which make their labels from a table of data.
part of runs

// Any label may show any of the chart's data, or a number on a scale.
fn Reader.read_chart(edit self, chart: Id) {
  data_text = @tree.children_named(chart, "table:table").map(id => @tree.all_text(id)).join("")
  distinct = Set.of("{decimal_digits}.,-{data_text}".char_list()).map(char => "{char}").join("")
  @read_chart_parts(chart, [], distinct)
}

fn is_chart_part(name: Str) -> Bool { name.starts_with("chart:") or name == "loext:data-table" }

// `series` is the style of the series or the point that the parts are in, if they're in one.
fn Reader.read_chart_parts(edit self, parent: Id, series: Chain, labels: Str) {
  for part in @tree.children(parent).filter(child => is_chart_part(@tree.name(child))) {
    chain = @named(part, "chart:style-name", "chart") + copy series
    context = Context { chains: [chain + @styles.defaults_under("chart")], spans: :nowhere }
    for title in @tree.children_named(part, "text:p") { @read_paragraph(title, context) }
    if @shows_labels(part, chain) { @add_label(labels, context.chains) }
    @read_chart_parts(
      part,
      if @tree.name(part) is "chart:series" | "chart:data-point" { chain } else { copy series },
      labels,
    )
  }

  for shape in @tree.children(parent).filter(child => @tree.name(child).starts_with("draw:")) {
    @read_block(shape, @page())
  }
}

fn Reader.shows_labels(self, part: Id, chain: Chain) -> Bool {
  match @tree.name(part) {
    "chart:legend" | "chart:equation" | "chart:data-table" | "loext:data-table" => true
    "chart:axis" => @chart_property(chain, "chart:display-label") != "false"
    "chart:series" | "chart:data-point" | "chart:data-label" => {
      number = @chart_property(chain, "chart:data-label-number") else "none"
      number != "none"
        or @chart_property(chain, "chart:data-label-text") == "true"
        or @chart_property(chain, "chart:data-label-series") == "true"
    }
    else => false
  }
}

fn Reader.chart_property(self, chain: Chain, name: Str) -> Text? {
  styles.nearest_attribute(@tree, chain, "style:chart-properties", name)
}
