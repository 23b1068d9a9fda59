// What holds for any sheet, whatever it's about.
import server/scenarios { CommandResult }
import ./input { Sheets, parse, refusal, text_of, verdict }
import ./main { every_command, run_on }
import ./samples { blended_yard, june_yard, small_yard }

// Rows

test "a spreadsheet's export is read as it comes" {
  demand = "\u{feff}Note, Dry_T ,Date\r\n\"a, b\", 150 ,2027-06-01\r\n,,\r\n,0,2027-06-02\r\n"
  expect parse(Sheets { ..small_yard(), demand }).plan.days.map(day => day.demand) == [150, 0]
}

test "an empty row may come before the headings, and a line of spaces after the last row" {
  expect refusal(:demand, "date", ",\ndate") == "accepted"
  expect refusal(:demand, "250\n", "250\n \n") == "accepted"
}

table Blank | line: Str {
  empty     | ""
  spaces    | " \t\u{a0}"
  narrow    | ","
  wide      | ", ,\"\",,,,,"
}

test "blank rows change nothing but the line that a mistake is reported on" (
  sheet: Sheet,
  blanks: List<(u8, Blank)>,
  mistake_at: u8,
) {
  var sheets = blended_yard()
  edit text = text_of(edit sheets, sheet)
  var lines = text.lines().map(line => copy line)
  row = copy lines[Int(mistake_at) % lines.size]
  for (place, blank) in blanks { lines.insert(Int(place) % (lines.size + 1), blank.line) }
  text = lines.join("\n")
  expect parse(sheets).plan == parse(blended_yard()).plan

  // Every sheet needs its first heading, and the cells under it.
  at = lines.find(row) else panic("the row is still there")
  lines[at] = row[row.find_or_end(',')..]
  text_of(edit sheets, sheet) = lines.join("\n")
  expect verdict(sheets).starts_with("{sheet.file_name()}: line {at + 1}: ")
}

test "an empty sheet is refused" {
  expect verdict(Sheets { ..small_yard(), deliveries: each("", ",\n") })
    == "deliveries.csv: line 1: there's no column delivery"
}

test "a row that has only a note is refused" {
  expect verdict(Sheets { ..small_yard(), demand: "date,dry_t,note\n,,closed\n" })
    == "demand.csv: line 2: date: must be a date, such as 2026-01-02"
}

test "a damaged sheet is read or refused, and never panics" (sheet: Sheet, at: u8, byte: u8?) {
  var sheets = blended_yard()
  edit text = text_of(edit sheets, sheet)
  var bytes = copy text.bytes
  index = Int(at) % bytes.size
  if byte is some(damage) { bytes[index] = damage } else { bytes.truncate(index) }
  text = bytes.utf8_lossy()
  _ = parse(sheets) catch e { expect e.message.contains(".csv: line ") }
}

// Headings

test "a mistake in the headings is reported on their line" {
  expect refusal(:demand, "date", "\n\nday") == "demand.csv: line 3: there's no column date"
}

test "a misspelled heading is refused, even if its cells are optional" {
  expect refusal(:deliveries, "temp_c", "temp")
    == "deliveries.csv: line 1: there's no column temp_c"
}

test "a heading that's repeated is refused if its column is used" {
  expect refusal(:demand, "dry_t", each("dry_t,Dry_T", "dry_t,dry_t"))
    == "demand.csv: line 1: two columns have the same name"
}

test "two columns that aren't used may have the same heading" {
  demand = "date,note,dry_t,note\n2027-06-01,a,150,b\n2027-06-02,,0,\n"
  expect verdict(Sheets { ..small_yard(), demand }) == "accepted"
}

table Extra | cell: Str {
  blank     | ""
  note      | "note"
  capitals  | " NOTE "
  number    | "7"
  quoted    | "\"a, \"\"b\"\"\""
  two_lines | "\"two\nlines\""
}

test "other columns change nothing, wherever they are and whatever they say" (
  sheet: Sheet,
  columns: List<(u8, Extra, Extra)>,
) {
  var sheets = blended_yard()
  edit text = text_of(edit sheets, sheet)
  var grid = text.lines().map(line => line.split(',').map(cell => copy cell))
  for (place, heading, below) in columns {
    at = Int(place) % (grid[0].size + 1)
    for number, edit row in grid {
      row.insert(at, if number == 0 { heading.cell } else { below.cell })
    }
  }

  text = grid.map(row => row.join(",")).join("\n")
  expect parse(sheets).plan == parse(blended_yard()).plan
}

// Quotes and ditto marks

test "two ditto marks are refused, by the line of the first" with scenarios {
  deliveries = """
    delivery,date,species,pile,dry_t,temp_c,note
    D1,2027-06-01,pine,A,100,20,wet
    D2,2027-06-01,pine,A,100,20,"
    D3,2027-06-01,pine,A,150,80,"

    """

  sheets = Sheets { ..june_yard("A,top,2000,", [100], ""), deliveries }
  expect run_on(sheets, each(every_command)) == CommandResult {
    exit_code: 1,
    stderr: "chippile: deliveries.csv: line 3: a lone quote joins this line to the next\n",
  }
}

test "ditto marks are refused in the middle of a row, and with a space after one" with scenarios {
  decay = "species,source,temp_c,loss_percent\r\npine,lab,0,0.005\r\n"
    + "pine,\" ,20,0.025\r\npine,\",40,0.05\r\npine,mill,55,0.045\r\n"
  sheets = Sheets { ..june_yard("A,top,2000,", [100], "D0,2027-06-01,pine,A,300,"), decay }
  expect run_on(sheets, "compare yard") == CommandResult {
    exit_code: 1,
    stderr: "chippile: decay.csv: line 3: a lone quote joins this line to the next\n",
  }
}

test "other quoted cells are read, whether or not they span lines" with scenarios {
  deliveries = "delivery,date,species,pile,dry_t,temp_c,note\n"
    + "D1,2027-06-01,pine,A,100,20,\"wet,\nand sandy\"\n"
    + "D2,2027-06-01,pine,A,100,20,\"\"\"\"\n"
    + "D3,2027-06-01,pine,A,150,80,\", see above\"\n"

  expected = """
    Digging orders under the oldest policy, with a warning over 55.0 °C

    2027-06-01: the mill needs 100.000 t
      HOT: A is at 80.0 °C, and today's deliveries put 350.000 t on it
      1. Dig 100.000 t from the top of A, which is too hot
         D3  of 2027-06-01  pine  100.000 t  80.0 °C

    So far: 350.000 t delivered = 250.000 stored + 100.000 used + 0.000 decayed

    """

  expect run_on(Sheets { ..june_yard("A,top,2000,", [100], ""), deliveries }, "orders yard")
    == CommandResult { stdout: expected }
}

table Padding | text: Str {
  unpadded    | ""
  spaces      | "  "
  tab         | "\t"
  no_break    | "\u{a0}"
}

table Ending | text: Str {
  lf         | "\n"
  cr_lf      | "\r\n"
}

test "two ditto marks in any sheet and column are refused, by the first one's row" (
  sheet: Sheet,
  column: u8,
  is_own_column: Bool,
  marks: [(u8, Padding); 2],
  ending: Ending,
) {
  var sheets = blended_yard()
  edit text = text_of(edit sheets, sheet)
  var grid = text.lines().map(line => line.split(',').map(cell => copy cell))
  at = Int(column) % (grid[0].size + Int(is_own_column))
  if is_own_column {
    for edit row in grid { row.insert(at, "note") }
  }

  first = Int(marks[0].0) % (grid.size - 1)
  second = first + 1 + Int(marks[1].0) % (grid.size - 1 - first)
  grid[first][at] = "\"{marks[0].1.text}"
  grid[second][at] = "\"{marks[1].1.text}"
  text = grid.map(row => row.join(",")).join(ending.text)
  expect verdict(sheets)
    == "{sheet.file_name()}: line {first + 1}: a lone quote joins this line to the next"
}

data Ditto { row: u8, column: u8, before: Padding, after: Padding }

test "however many ditto marks a sheet's own columns have, it's refused or read whole" (
  sheet: Sheet,
  others: Extra,
  marks: List<Ditto>,
  ending: Ending,
) {
  var sheets = blended_yard()
  edit text = text_of(edit sheets, sheet)
  lines = text.lines().map(line => copy line)
  var own = List.filled(lines.size, List.filled(3, copy others.cell))
  for mark in marks {
    own[Int(mark.row) % own.size][Int(mark.column) % 3] = "{mark.before.text}\"{mark.after.text}"
  }

  text = ""
  for at, line in lines {
    text.add("{own[at][0]},{line},{own[at][1]},{own[at][2]}{ending.text}")
  }

  accepted = parse(sheets) catch e {
    expect not marks.is_empty() and e.message.starts_with(sheet.file_name())
    return
  }

  expect accepted.plan == parse(blended_yard()).plan
}

// The text that's given follows the first day's mass.
fn verdict_on_remarks(rest: Str) -> Text {
  demand = "date,dry_t,note,more\n2027-06-02,0,,\n2027-06-01,150,{rest}\n"
  verdict(Sheets { ..small_yard(), demand })
}

test "a lone quote is refused by the line where its row begins, whatever closes it" {
  rest = each(
    "\"two\nlines\",\"\n2027-06-03,5,,\"",
    ",\"\n2027-06-03,5,,\n2027-06-04,5,,\"wet\"",
    ",\"\n2027-06-03,5,,\"\n2027-06-04,5,,\"",
    ",\"\n2027-06-03,5,\",",
    ",\"\r2027-06-03,5,,\"",
  )

  expect verdict_on_remarks(rest) == "demand.csv: line 3: a lone quote joins this line to the next"
}

test "a lone quote is refused even in a row that's otherwise blank" {
  expect verdict_on_remarks(",\n\"\n\"")
    == "demand.csv: line 4: a lone quote joins this line to the next"
}

test "other stray quotes keep their own messages" {
  expect verdict_on_remarks(",\"\n2027-06-03,5,,") == "demand.csv: line 3: a quote isn't closed"
  expect verdict_on_remarks(",\"wet\n2027-06-03,5,,\" ")
    == "demand.csv: line 4: there's text after a cell's closing quote"
}

test "a cell is read if it's on one line, or has more than spaces after its opening quote" {
  cell = each("\" \"", "\",\"", "\" a\n\"", "\"\"\"\n\"", "\"a\n,\n\"")
  expect verdict_on_remarks(",{cell}") == "accepted"
}
