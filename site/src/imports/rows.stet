// Reads the rows of a sheet as Excel saves it, and finds their cells by heading.
import csv
import unicode
import ../columns { Column }
import ../rules/drafts { SettingsDraft }
import ../rules/names { name_key }
import ../rules/positions { positions_in }

pub const shared_name_complaint = "More than one device has that name, so rename one first."

// `row` is the number that a spreadsheet shows beside it.
pub data RowError { row: Int, reason: Text }

pub data Rejection { errors: List<RowError> }

pub type Errors { found: List<RowError> = [] }

pub fn Errors.new() -> Errors { Errors {} }

pub fn Errors.add(edit self, row: Int, reason: Str) { @found.push(RowError { row, reason }) }

// Blames a cell if there's a complaint about it. A column that's missing has had its own error.
pub fn Errors.check(edit self, row: Row, column: Column, complaint: Str?) {
  advice = complaint else return
  cell = row.cells.get(column) else return
  says = if cell.is_empty() { "blank" } else { "“{cell}”" }
  @add(row.number, "{column.heading} is {says}. {advice}")
}

pub fn Errors.check_settings(edit self, row: Row) {
  draft = row.settings()
  @check(row, :ae_title, draft.complaint(:ae_title))
  @check(row, :host, draft.complaint(:host))
  @check(row, :port, draft.complaint(:port))
}

pub fn Errors.reject_if_any(self) {
  if not @found.is_empty() {
    fail Rejection { errors: @found.sorted_by(error => error.row) }
  }
}

// It has a trimmed cell for each column that the sheet has.
pub data Row { number: Int, cells: Map<Column, Text> }

pub fn Row.cell(self, column: Column) -> Str { @cells.get(column) else "" }

pub fn Row.says(self, column: Column, word: Str) -> Bool {
  name_key(@cell(column)) == name_key(word)
}

pub fn Row.settings(self) -> SettingsDraft {
  SettingsDraft { ae_title: @cell(:ae_title), host: @cell(:host), port: @cell(:port) }
}

// The rows under the headings that have something in one of these columns.
pub fn read_rows(file: [u8], columns: [Column], edit errors: Errors) -> List<Row> {
  text = decoded(file)
  (by_comma, by_semicolon) = (split(text, ','), split(text, ';'))
  grid = if by_semicolon.count_found(columns) > by_comma.count_found(columns) {
    by_semicolon
  } else {
    by_comma
  }

  if grid.damage is some(error) { errors.add(error.row, error.reason) }
  positions = grid.find_columns(columns, edit errors)

  var rows = List<Row>()
  for line in grid.lines {
    var cells = Map<Column, Text>()
    for column, at in positions {
      cells[column] = unicode.trim(csv.unescape_formula(line.cells.get(at) else ""))
    }

    if cells.any((_, cell) => not cell.is_empty()) { rows.push(Row { number: line.number, cells }) }
  }

  rows
}

data Line { number: Int, cells: List<Text> }

// Reading stops at any `damage`, since nothing says where the next row starts.
data Grid { headings: Line? = none, lines: List<Line> = [], damage: RowError? = none }

fn split(text: Str, separator: csv.Separator) -> Grid {
  repaired =
    csv.repair(text, separator, csv.Leniency { quotes: :allow_bare, trim_around_quotes: true })
  var reader = csv.reader(repaired, separator), grid = Grid {}
  loop {
    has_row = reader.next() catch error {
      reason = "This row and any below it can’t be read, because {error.kind.message()}."
      grid.damage = RowError { row: reader.row_number, reason }
      return grid
    }

    if not has_row { return grid }
    if reader.row.all(cell => unicode.trim(cell).is_empty()) { continue }
    line = Line { number: reader.row_number, cells: reader.row }
    if grid.headings is none { grid.headings = line } else { grid.lines.push(line) }
  }
}

fn Grid.positions_of(self, column: Column) -> List<Int> {
  headings = @headings else return []
  wanted = name_key(column.heading)
  positions_in(headings.cells).filter(at => name_key(headings.cells[at]) == wanted)
}

fn Grid.count_found(self, columns: [Column]) -> Int {
  columns.count(column => not @positions_of(column).is_empty())
}

fn Grid.find_columns(self, columns: [Column], edit errors: Errors) -> Map<Column, Int> {
  row = @headings?.number else 1
  var positions = Map<Column, Int>()
  for column in columns {
    match @positions_of(column) {
      [] => if not column.is_optional { errors.add(row, "There’s no {column.heading} column.") }
      [at] => positions[column] = at
      else => errors.add(row, "There’s more than one {column.heading} column.")
    }
  }

  positions
}

// What Windows-1252 has for the bytes from 0x80 to 0x9f. It agrees with Unicode on all the others.
const windows_extras: List<Char> =
  "€\u{81}‚ƒ„…†‡ˆ‰Š‹Œ\u{8d}Ž\u{8f}\u{90}‘’“”•–—˜™š›œ\u{9d}žŸ".chars.list()

// Accented letters in Windows-1252 are all but never valid UTF-8.
fn decoded(file: [u8]) -> Text {
  if file.utf8() is some(text) { return text.strip_prefix("\u{feff}") else text }

  var text = ""
  for byte in file {
    text.push_char(if byte is 0x80..=0x9f { windows_extras[byte - 0x80] } else { Char(byte) })
  }

  text
}
