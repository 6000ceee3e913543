// A spreadsheet's validation lists, and the list boxes that are fed from its cells. Their choices
// are read last, since they may be in any sheet.
part of runs

// The places of a sheet that offer the same list in the same styles are read as one.
data DropDown { list: Source, sheet: Size, chains: Alternatives }

fn Reader.validation_of(self, cell: Id) -> Source? {
  name = try @tree.attribute(cell, "table:content-validation-name")
  if @workbook.lists.has_validation(name) { :validation(name) } else { none }
}

fn Workbook.record_drop_down(edit self, list: Source, chains: [Chain], area: Area) {
  sheet = @current_sheet else return
  @drop_downs.get_or_insert(DropDown { list, sheet, chains }, []).push(area)
}

// A control may hold others, as a grid does.
fn Reader.record_list_boxes(edit self, control: Id, chains: [Chain]) {
  if @tree.attribute(control, "form:source-cell-range") is some(source) {
    // A list box is in no cell, but a named range without $ signs has to be seen from one. So it's
    // taken to stand in A1.
    @workbook.record_drop_down(:control(source), chains, addresses.first_cell)
  }

  for child in copy @tree.children(control) { @record_list_boxes(child, chains) }
}

fn Reader.add_drop_downs(edit self) {
  var known = Map<Cells, Glyphs>()
  for drop_down, areas in replace(edit @workbook.drop_downs, Map()) {
    offer = @workbook.lists.offer(drop_down.list, drop_down.sheet, areas)
    var glyphs = Glyphs()
    for text in offer.texts { show_from_start(text, :western, edit glyphs) }
    for cells in offer.cells {
      add_glyphs(known.get_or_insert_by(cells, () => @choices_in(cells)), edit glyphs)
    }

    keep_alphabet(edit glyphs)
    @add_runs(glyphs, drop_down.chains, none)
  }
}

fn Reader.choices_in(self, cells: Cells) -> Glyphs {
  rows = cells.area.rows
  above = @workbook.filled.partition_point(
    cell => (cell.sheet, cell.area.rows.last) < (cells.sheet, rows.first)
  )

  var glyphs = Glyphs()
  for cell in @workbook.filled[above..] {
    if cell.sheet != cells.sheet or cell.area.rows.first > rows.last { break }
    if not cell.area.columns.overlaps(cells.area.columns) { continue }

    paragraphs = @tree.children_named(cell.element, "text:p")
    for paragraph in paragraphs {
      var flow = Flow {}
      @show(paragraph, edit flow, edit glyphs)
    }

    // Picking a cell copies its text value, even if its paragraphs show something else.
    value: Text? = if paragraphs.is_empty() {
      @value_of(cell.element)
    } else {
      @tree.attribute(cell.element, "office:string-value")
    }

    if value is some(text) { show_from_start(text, :western, edit glyphs) }
  }

  keep_alphabet(edit glyphs)
  glyphs
}
