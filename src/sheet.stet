// Reads a CSV sheet into rows, whatever it's about, and words the messages that point to a line.
import csv
import unicode

pub type Sheet = piles | decay | weather | demand | deliveries | recipe

pub fn Sheet.file_name(self) -> Text { "{@name}.csv" }

pub data Invalid { message: Text }

pub fn about_line(sheet: Sheet, line: Int, remark: Str) -> Text {
  "{sheet.file_name()}: line {line}: {remark}"
}

pub fn invalid(sheet: Sheet, line: Int, reason: Str) -> Invalid {
  Invalid { message: about_line(sheet, line, reason) }
}

// Names are printed in the orders, where a line break or an escape could pass for another order.
pub type Name = Text
  where not it.is_empty(), "can't be blank",
    not it.chars.any(c => c.is_unsafe_to_print()), "can't have control characters"

// Names are only ever matched by this, which ignores capitals and how an accent was typed.
pub type NameKey = distinct Text

pub fn key(name: Str) -> NameKey { NameKey(unicode.name_key(name)) }

// Returns each row with its line number.
pub fn rows<T: csv.Csv + Owned>(sheet: Sheet, text: Str) -> List<(Int, T)> {
  var reader = csv.reader(text, ','), found = List<(Int, T)>()
  {
    headings = next_cells(sheet, edit reader) else []
    columns = csv.column_names<T>().map(name => find_column(sheet, reader.line, headings, name))
    while next_cells(sheet, edit reader) is some(cells) {
      if cells.size != headings.size {
        fail csv.ParseError { line: reader.line, kind: :wrong_cell_count }
      }

      found.push((reader.line, decode<T>(sheet, reader.line, columns.map(at => cells[at]))))
    }
  } catch csv.ParseError(error) {
    refuse_lone_quote_before(sheet, text, error.line)
    fail invalid(sheet, error.line, error.kind.message().text())
  }

  found
}

// Reads up to the next row that isn't blank, and returns its cells without the spaces around them.
fn next_cells(sheet: Sheet, edit reader: csv.Reader) -> List<Text>? {
  while reader.next() {
    if reader.row.any(cell => opens_with_lone_quote(cell)) {
      fail invalid(sheet, reader.line, "a lone quote joins this line to the next")
    }

    cells = reader.row.map(cell => copy unicode.trim(cell))
    if cells.any(cell => not cell.is_empty()) { return cells }
  }

  none
}

const line_ends = ascii_set("\r\n")
const cell_ends = ascii_set(",\r\n")

// To csv, a ditto mark opens a quoted cell, which takes in all the rows up to the next one. Only a
// quoted cell can span lines, and `cell` is what follows its opening quote.
fn opens_with_lone_quote(cell: Str) -> Bool {
  cell.bytes.find_in(line_ends) is not none and unicode.trim(cell.cut_in(cell_ends).0).is_empty()
}

// If even a space follows the second ditto mark, csv blames that line and gives no cells. So this
// closes any cell that's still open where the line begins, to see whether the slip was further up.
fn refuse_lone_quote_before(sheet: Sheet, text: Str, line: Size) {
  var reader = csv.reader("{text.lines().first_items(line - 1).join("\n")}\n\"", ',')
  {
    while next_cells(sheet, edit reader) is not none {}
  } catch csv.ParseError(_) {}
}

// An optional cell may be blank, but its column has to be there, or a misspelled heading would
// quietly drop what's under it.
fn find_column(sheet: Sheet, line: Int, headings: [Text], name: Str) -> Size {
  keys = headings.map(heading => key(heading))
  if keys.count(each => each == key(name)) > 1 {
    fail invalid(sheet, line, "two columns have the same name")
  }

  keys.find(key(name)) else fail invalid(sheet, line, "there's no column {name}")
}

// `cells` has one for each of T's columns, in their order. csv only decodes text, so they're
// written out as a sheet of one row.
fn decode<T: csv.Csv + Owned>(sheet: Sheet, line: Int, cells: [Text]) -> T {
  var text = ""
  csv.add_exact_row(edit text, csv.column_names<T>(), ',')
  csv.add_exact_row(edit text, cells, ',')
  var reader = csv.named_reader(text, ',')
  _ = reader.next()
  reader.decode<T>() catch error {
    hint = if error.hint.is_empty() { "" } else { " ({error.hint})" }
    fail invalid(sheet, line, "{error.column}: {error.message}{hint}")
  }
}
