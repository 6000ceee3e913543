// Tables, whose cells' styles lie under those of the paragraphs in them.
part of runs

// Neighboring columns, which stop before the position `end`.
data Columns { end: Int, element: Id }

// What's known of the table that's being read.
data Table {
  sheet: Size?,  // Its position, if it's one of a spreadsheet's own.
  conditions: List<Condition>,
  columns: List<Columns> = [],
  row_count: Int = 0,
}

// A style that a conditional format may give to some cells.
data Condition { area: Area, style_name: Text }

fn Reader.conditions_of(self, table: Id) -> List<Condition> {
  var conditions = List<Condition>()
  lists = @tree.children_named(table, "calcext:conditional-formats")
  for format in lists.flat_map(list => copy @tree.children(list)) {
    var names = Set<Text>()
    for rule in @tree.children(format) {
      name = (@tree.attribute(rule, "calcext:apply-style-name")
          else @tree.attribute(rule, "calcext:style"))
        else continue
      _ = names.add(name)

      // Here LibreOffice writes the name that it displays.
      if @styles.cell_styles_shown_as.get(name) is some(real) { _ = names.add(real) }
    }

    ranges = @tree.attribute(format, "calcext:target-range-address") else continue
    for range in addresses.split(ranges, ' ').filter_map(Range.parse) {
      for style_name in names {
        conditions.push(Condition { area: range.area(), style_name })
      }
    }
  }

  conditions
}

fn Reader.read_table(edit self, id: Id, around: Context) {
  outer = copy @sheet
  sheet = @lists.sheets.find(id)
  @sheet = sheet else outer
  var table = Table { sheet, conditions: @conditions_of(id) }
  @read_table_parts(id, @table_context(id, around), edit table)
  @sheet = outer
}

// `parent` is the table, or a group of its rows or columns.
fn Reader.read_table_parts(edit self, parent: Id, context: Context, edit table: Table) {
  for child in copy @tree.children(parent) {
    name = @tree.name(child)
    if name == "table:table-column" {
      start = table.columns.last()?.end else 0
      table.columns.push(Columns {
        end: start + @count_in(child, "table:number-columns-repeated"),
        element: child,
      })
    } else if name == "table:table-row" {
      first = table.row_count
      table.row_count += @count_in(child, "table:number-rows-repeated")
      @read_row(child, Interval { first, last: table.row_count - 1 }, context, table)
    } else if name.starts_with("table:table-") {
      @read_table_parts(child, context, edit table)
    } else {
      @read_block(child, context)
    }
  }
}

// On a slide, a table's design has a cell style for each part of it. Any of them may apply.
fn Reader.table_context(self, table: Id, around: Context) -> Context {
  if @kind != :drawing { return around }

  // Each level of nesting would multiply the alternatives. Office programs don't nest these tables.
  if around.shape is none and around.chains.size > 1 { fail styles.BadStyle.nested_table }
  name = @tree.attribute(table, "table:template-name") else return around
  design = @styles.table_designs.get(name) else return around
  parts = @tree.children(design).filter(part => @tree.is_element(part))
  if parts.is_empty() { return around }
  Context {
    ..around,
    chains: stacked(
      parts.map(part => @named(part, "table:style-name", "table-cell")),
      around.chains,
    ),
  }
}

fn Reader.read_row(edit self, row: Id, rows: Interval, around: Context, table: Table) {
  conditions = table.conditions.filter(condition => condition.area.rows.overlaps(rows))
  var end = 0
  for cell in @tree.children(row).filter(child => @tree.is_element(child)) {
    start = end
    end += @count_in(cell, "table:number-columns-repeated")
    columns = Interval { first: start, last: end - 1 }
    area = Area { rows, columns }
    if @tree.children(cell).is_empty() and @value_of(cell) is none {
      if @validation_of(cell) is none { continue }
    } else if table.sheet is some(sheet) {
      @filled.push(FilledCell { sheet, area, element: cell })
    }

    own: Text? = @tree.attribute(cell, "table:style-name")
      else @tree.attribute(row, "table:default-cell-style-name")
    names: List<Text?> = if own is none { @column_styles(table.columns, start, end) } else { [own] }
    applied =
      conditions.filter(each => each.area.columns.overlaps(columns)).map(each => each.style_name)
    var context = @context_of_copies(cell, names, applied, around)

    // A frame or a cell around the table may pass its font on too. Each is a reading of its own,
    // so nesting adds alternatives and doesn't multiply them.
    if @kind != :drawing and table.sheet is none {
      for chain in around.chains { context.chains.push_unique(chain) }
    }

    if @validation_of(cell) is some(list) { @note_drop_down(list, context.chains, area) }
    @read_cell(cell, context)
  }
}

// The cell styles of the columns from `start` up to `end`. A column that isn't declared has none.
fn Reader.column_styles(self, columns: [Columns], start: Int, end: Int) -> List<Text?> {
  var names = List<Text?>()
  for column in columns[columns.partition_point(each => each.end <= start)..] {
    names.push_unique(@tree.attribute(column.element, "table:default-cell-style-name"))
    if column.end >= end { return names }
  }

  names.push_unique(none)
  names
}

// `applied` are the styles that conditional formats may give it.
fn Reader.cell_context(
  self,
  cell: Id,
  style_name: Str?,
  applied: [Text],
  around: Context,
) -> Context {
  own = @styles.chain(@tree, "table-cell", style_name)
  match @kind {
    :text => @with_and_without([@passed_on(own)])
    :spreadsheet => @sheet_cell_context(cell, style_name else "Default", applied)
    :drawing => Context { chains: stacked([own], around.chains) }
  }
}

const value_attributes = [
  "office:string-value", "office:value", "office:date-value", "office:time-value",
  "office:boolean-value",
]

fn Reader.value_of(self, cell: Id) -> Text? {
  for attribute in value_attributes {
    if @tree.attribute(cell, attribute) is some(value) { return value }
  }

  none
}

// Each copy of a repeated cell may take another column's style, and the text has to suit them all.
fn Reader.context_of_copies(
  self,
  cell: Id,
  style_names: [Text?],
  applied: [Text],
  around: Context,
) -> Context {
  var context = @cell_context(cell, style_names[0], applied, around)
  for name in style_names[1..] {
    for chain in @cell_context(cell, name, applied, around).chains {
      context.chains.push_unique(chain)
    }
  }

  context
}

fn Reader.read_cell(edit self, cell: Id, context: Context) {
  // A cell with no paragraph shows its value.
  if @tree.child(cell, "text:p") is none and @value_of(cell) is some(shown) {
    @add_label(shown, context.chains)
  }

  @read_blocks_in(cell, context)
}
