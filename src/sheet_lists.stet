// Works out what a spreadsheet's lists offer: texts that are written out, or cells of its sheets. A
// list that a formula computes offers nothing.
import unicode
import ./addresses { Address, Area, Range }
import ./tree { Id, Tree }

// Some cells of the sheet at this position.
pub data Cells { sheet: Int, area: Area }

pub data Offer { texts: List<Text> = [], cells: List<Cells> = [] }

// The name of a validation that has a list, or the cells that feed a control.
pub type Source = validation(Text) | control(Text)

// A list in a formula's notation, and the cell that its ranges were written for.
data Formula { text: Text, base: Address? = none }

// A name is the whole file's, unless it belongs to a sheet.
data Name { sheet: Size?, key: Text }

pub type SheetLists {
  pub readonly sheets: List<Id> = [],
  positions: Map<Text, Size> = Map(),
  names: Map<Name, Formula> = Map(),
  validations: Map<Text, Formula> = Map(),
}

// `contents` is what an office:body holds.
pub fn SheetLists.of(tree: Tree, contents: [Id]) -> SheetLists {
  var lists = SheetLists {}
  for spreadsheet in contents.filter(id => tree.name(id) == "office:spreadsheet") {
    lists.add_definitions(tree, spreadsheet, none)
    for sheet in tree.children_named(spreadsheet, "table:table") {
      at = lists.sheets.size
      lists.sheets.push(sheet)
      lists.add_definitions(tree, sheet, at)
      if tree.attribute(sheet, "table:name") is some(name) {
        lists.positions[unicode.name_key(name)] = at
      }
    }
  }

  lists
}

fn SheetLists.add_definitions(edit self, tree: Tree, parent: Id, sheet: Size?) {
  for group in tree.children(parent) {
    if tree.name(group) is not "table:content-validations" | "table:named-expressions"
        | "table:database-ranges" {
      continue
    }

    for id in tree.children(group) {
      name = tree.attribute(id, "table:name") else continue
      formula = Formula {
        text: list_in(tree, id) else continue,
        base: Address.parse(tree.attribute(id, "table:base-cell-address") else ""),
      }

      if tree.name(id) == "table:content-validation" {
        @validations[name] = formula
      } else {
        @names[Name { sheet, key: unicode.name_key(name) }] = formula
      }
    }
  }
}

fn list_in(tree: Tree, id: Id) -> Text? {
  match tree.name(id) {
    "table:content-validation" => try without_prefix(try tree.attribute(id, "table:condition"))
      .strip_prefix("cell-content-is-in-list(")
      ?.strip_suffix(")")
    "table:named-expression" => without_prefix(try tree.attribute(id, "table:expression"))
    "table:named-range" => "[{try tree.attribute(id, "table:cell-range-address")}]"
    "table:database-range" => "[{try tree.attribute(id, "table:target-range-address")}]"
    else => none
  }
}

// A formula may start with the prefix of its notation, as in `of:=`.
fn without_prefix(formula: Str) -> Str {
  (prefix, rest) = formula.cut(':')
  is_prefix = prefix.bytes.all(byte => byte.is_letter() or byte.is_digit())
  (if is_prefix { rest else formula } else { formula }).trim().trim_prefix("=")
}

pub fn SheetLists.has_validation(self, name: Str) -> Bool { @validations.has(name) }

fn SheetLists.formula_of(self, list: Source, sheet: Size) -> Formula {
  match list {
    :validation(name) => @validations[name]
    // A control writes a range without brackets.
    :control(cells) => Formula {
      text: if @find_name(cells, sheet) is none { "[{cells}]" } else { cells },
    }
  }
}

fn SheetLists.position_of(self, sheet_name: Str) -> Size? {
  @positions.get(unicode.name_key(sheet_name))
}

// A sheet's own name hides the file's, and `Sheet.Name` is another sheet's.
fn SheetLists.find_name(self, written: Str, sheet: Size) -> Name? {
  key = unicode.name_key(written.trim_prefix("$$"))
  var meanings: List<Name> = [Name { sheet, key }, Name { sheet: none, key }]
  if written.cut_last('.') is (before, some(name))
      and @position_of(addresses.sheet_name(before)) is some(other) {
    meanings.push(Name { sheet: other, key: unicode.name_key(name.trim_prefix("$$")) })
  }

  meanings.first_where(name => @names.has(name))
}

// The sheets that a range covers, if it's used on this one. Another file's range has none.
fn SheetLists.sheets_of(self, range: Range, base: Address?, sheet: Size) -> List<Int> {
  start = if range.start.sheet is some(name) { @position_of(name) else return [] } else { sheet }
  end = if range.end.sheet is some(name) { @position_of(name) else return [] } else { start }
  written: List<Int> = List.filled_by((end - start).abs() + 1, step => min(start, end) + step)

  // A sheet that's named without a $ may move along too.
  if range.start.sheet is none or range.start.is_sheet_fixed { return written }
  origin = @position_of(base?.sheet else return written) else return written
  Set.of(written + written.map(at => at + sheet - origin)).keys()
}

// All that a list offers in any of these areas of a sheet.
pub fn SheetLists.offer(self, list: Source, sheet: Size, areas: [Area]) -> Offer {
  var offer = Offer {}, followed = Set<Name>()
  var pending: List<Formula> = [@formula_of(list, sheet)]
  while pending.pop() is some(formula) {
    for item in items_of(formula.text) {
      if addresses.unquote(item, "\"") is some(text) {
        offer.texts.push(text)
      } else if item.strip_prefix("[")?.strip_suffix("]") is some(inside) {
        range = Range.parse(inside) else continue
        covered = addresses.merged(areas.map(area => range.seen_from(area, formula.base)))
        for at in @sheets_of(range, formula.base, sheet) {
          for area in covered { offer.cells.push(Cells { sheet: at, area }) }
        }
      } else if @find_name(item, sheet) is some(name) {
        if followed.add(name) { pending.push(@names[name]) }
      } else if item.to_float() is not none {
        offer.texts.push(item)
      }
    }
  }

  offer
}

// An array such as {"a";"b"|"c"} is written out too.
fn items_of(formula: Str) -> List<Str> {
  list = formula.trim()
  array = list.strip_prefix("\{")?.strip_suffix("}") else return addresses.split(list, ';')
  addresses.split(array, '|').flat_map(row => addresses.split(row, ';'))
}
