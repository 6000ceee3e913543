// Tables, whose cells' styles lie under those of the paragraphs in them.
part of runs

// Neighboring columns, which stop before the position `end`.
data Columns { end: Int, element: Id }

// What's known of the table that's being read.
data Table {
  is_sheet: Bool,  // It's one of a spreadsheet's own, and not a table inside one.
  formats: ConditionalFormats,
  columns: List<Columns> = [],
  row_count: Int = 0,
}

// A row or a cell may be repeated, so it stands for all of its copies.
data Row { element: Id, copies: Interval, formats: ConditionalFormats }
data Cell { element: Id, area: Area }

fn Reader.read_table(edit self, id: Id, around: Context) {
  outer = copy @workbook.current_sheet
  position = @workbook.lists.sheets.find(id)
  @workbook.current_sheet = position else outer
  formats = ConditionalFormats.of(@tree, @styles, id)
  var table = Table { is_sheet: position is not none, formats }
  @read_table_parts(id, @table_context(id, around), edit table)
  @workbook.current_sheet = outer
}

// `parent` is the table, or a group of its rows or columns.
fn Reader.read_table_parts(edit self, parent: Id, context: Context, edit table: Table) {
  for child in copy @tree.children(parent) {
    name = @tree.name(child)
    if name == "table:table-column" {
      start = table.columns.last()?.end else 0
      table.columns.push(Columns {
        end: start + @count_in(child, "table:number-columns-repeated"),
        element: child,
      })
    } else if name == "table:table-row" {
      first = table.row_count
      table.row_count += @count_in(child, "table:number-rows-repeated")
      copies = Interval { first, last: table.row_count - 1 }
      row = Row { element: child, copies, formats: table.formats.in_rows(copies) }
      @read_row(row, table, context)
    } else if name.starts_with("table:table-") {
      @read_table_parts(child, context, edit table)
    } else {
      @read_block(child, context)
    }
  }
}

// A slide's table is inside a cell that can have several styles. Each level of nesting would
// multiply the alternatives, and office programs don't nest these tables.
pub data NestedTable {}

// On a slide, a table's design has a cell style for each part of it. Any of them may apply.
fn Reader.table_context(self, table: Id, around: Context) -> Context {
  if @kind != :drawing { return around }
  if around.shape is none and around.chains.size > 1 { fail NestedTable {} }
  name = @tree.attribute(table, "table:template-name") else return around
  design = @styles.table_designs.get(name) else return around
  parts = @tree.children(design).filter(part => @tree.is_element(part))
  if parts.is_empty() { return around }
  Context {
    ..around,
    chains: stacked(
      parts.map(part => @named(part, "table:style-name", "table-cell")),
      around.chains,
    ),
  }
}

fn Reader.read_row(edit self, row: Row, table: Table, around: Context) {
  var end = 0
  for element in @tree.children(row.element).filter(child => @tree.is_element(child)) {
    first = end
    end += @count_in(element, "table:number-columns-repeated")
    area = Area { rows: row.copies, columns: Interval { first, last: end - 1 } }
    @read_cell(Cell { element, area }, row, table, around)
  }
}

fn Reader.read_cell(edit self, cell: Cell, row: Row, table: Table, around: Context) {
  is_filled = not @tree.children(cell.element).is_empty() or @value_of(cell.element) is not none
  validation = @validation_of(cell.element)
  if not is_filled and validation is none { return }

  context = @cell_context(cell, row, table, around)
  if is_filled and table.is_sheet { @workbook.record_filled(cell) }
  if validation is some(list) { @workbook.record_drop_down(list, context.chains, cell.area) }

  // A cell with no paragraph shows its value.
  if @tree.child(cell.element, "text:p") is none and @value_of(cell.element) is some(shown) {
    @add_label(shown, context.chains)
  }

  @read_blocks_in(cell.element, context)
}

const value_attributes = [
  "office:string-value", "office:value", "office:date-value", "office:time-value",
  "office:boolean-value",
]

fn Reader.value_of(self, cell: Id) -> Text? {
  for attribute in value_attributes {
    if @tree.attribute(cell, attribute) is some(value) { return value }
  }

  none
}

// Each copy of a repeated cell may take another column's style, and the text has to suit them all.
fn Reader.cell_context(self, cell: Cell, row: Row, table: Table, around: Context) -> Context {
  names = @cell_style_names(cell, row, table.columns)
  var context = match @kind {
    :text => @with_and_without(names.map(name => @passed_on(@cell_chain(name))))
    :spreadsheet => @sheet_cell_context(cell, names, row.formats)
    :drawing => Context { chains: stacked(names.map(name => @cell_chain(name)), around.chains) }
  }

  // A frame or a cell around the table may pass its font on too. Each is a reading of its own, so
  // nesting adds alternatives and doesn't multiply them.
  if @kind != :drawing and not table.is_sheet {
    for chain in around.chains { context.chains.push_unique(chain) }
  }

  context
}

fn Reader.cell_chain(self, style_name: Str?) -> Chain {
  @styles.chain(@tree, "table-cell", style_name)
}

// A cell's own style, or else its row's, or else those of its columns. A column that the table
// doesn't list has none.
fn Reader.cell_style_names(self, cell: Cell, row: Row, columns: [Columns]) -> List<Text?> {
  own: Text? = @tree.attribute(cell.element, "table:style-name")
    else @tree.attribute(row.element, "table:default-cell-style-name")
  if own is not none { return [own] }

  covered = cell.area.columns
  var names = List<Text?>()
  for column in columns[columns.partition_point(each => each.end <= covered.first)..] {
    names.push_unique(@tree.attribute(column.element, "table:default-cell-style-name"))
    if column.end > covered.last { return names }
  }

  names.push_unique(none)
  names
}
