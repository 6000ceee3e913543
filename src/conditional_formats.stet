// A spreadsheet's conditional formats, which may give a cell another style.
import ./addresses { Area, Interval, Range }
import ./styles { Styles }
import ./tree { Id, Tree }

// A style that some cells may be given.
data Condition { area: Area, style_name: Text }

pub type ConditionalFormats { conditions: List<Condition> }

pub fn ConditionalFormats.of(tree: Tree, styles: Styles, table: Id) -> ConditionalFormats {
  var conditions = List<Condition>()
  lists = tree.children_named(table, "calcext:conditional-formats")
  for format in lists.flat_map(list => copy tree.children(list)) {
    ranges = tree.attribute(format, "calcext:target-range-address") else continue
    names = style_names(tree, styles, format)
    for range in addresses.split(ranges, ' ').filter_map(Range.parse) {
      for style_name in names {
        conditions.push(Condition { area: range.area(), style_name })
      }
    }
  }

  ConditionalFormats { conditions }
}

fn style_names(tree: Tree, styles: Styles, format: Id) -> Set<Text> {
  var names = Set<Text>()
  for rule in tree.children(format) {
    name = (tree.attribute(rule, "calcext:apply-style-name")
        else tree.attribute(rule, "calcext:style"))
      else continue
    _ = names.add(name)

    // Here LibreOffice writes the name that it displays.
    if styles.cell_styles_shown_as.get(name) is some(real) { _ = names.add(real) }
  }

  names
}

// A sheet may have thousands, so they're narrowed down once for each row.
pub fn ConditionalFormats.in_rows(self, rows: Interval) -> ConditionalFormats {
  ConditionalFormats { conditions: @conditions.filter(each => each.area.rows.overlaps(rows)) }
}

// The names of the styles that any of these cells may be given.
pub fn ConditionalFormats.styles_in(self, area: Area) -> List<Text> {
  @conditions.filter_map(each => if each.area.overlaps(area) {
    some(copy each.style_name)
  } else {
    none
  })
}
