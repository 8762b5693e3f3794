// Reads the text of a vendor's KBART file, without regard to what the catalog lists.
import json
import unicode
import ./embargo { Embargo }
import ./issue_label { IssueLabel }
import ./issues { Details }
import ./label { Label }
import ./link { Link }
import ./period { Period }

// A file may lack or repeat a column that isn't required, and a row may stop short of it.
table Column              | is_required: Bool {
  publication_title       | true
  print_identifier        | true
  online_identifier       | true
  date_first_issue_online | true
  num_first_vol_online    | true
  num_first_issue_online  | true
  date_last_issue_online  | true
  num_last_vol_online     | true
  num_last_issue_online   | true
  embargo_info            | true
  coverage_depth          | true
  title_url               | false
}

// `positions` has each column's first place in a line, in the order of Column.all.
pub type Header { width: Size, positions: List<Size?> }

pub data Line { number: Int, bytes: [u8] }
pub data Sheet { header: Header, rows: List<Line> }

// What a row of full text says, with its blank cells left out. kbart_ends interprets its ends.
pub data Row {
  title: Text,
  identifiers: List<Text>,
  first: Details,
  last: Details,
  embargo: Embargo?,
  url: Link? = none,
}

// Each reason says what a librarian has to correct.
pub data BadFile { reason: LogLine }
pub data BadRow { reason: Text }

pub fn split(contents: [u8]) -> Sheet fails BadFile {
  var lines = List<Line>()
  for at, bytes in lines_of(contents.strip_prefix("\u{feff}") else contents) {
    if not is_blank(bytes) { lines.push(Line { number: at + 1, bytes }) }
  }

  if lines.is_empty() {
    fail BadFile { reason: "has no line that names its columns" }
  }

  header = read_header(lines.remove(0).bytes.utf8_lossy())
  Sheet { header, rows: lines }
}

// `lines` only knows LF and CRLF, but some spreadsheets end a line with a bare CR.
fn lines_of(contents: [u8]) -> List<[u8]> {
  contents.lines().flat_map(line => line.split('\r').list())
}

fn is_blank(line: [u8]) -> Bool { line.utf8() is some(text) and unicode.trim(text).is_empty() }

fn cells_of(line: Str) -> List<Str> { line.split('\t').map(cell => unicode.trim(cell)) }

fn read_header(line: Str) -> Header fails BadFile {
  names = cells_of(line).map(name => name.lower_ascii())
  Header { width: names.size, positions: Column.all.map(column => column.position_in(names)) }
}

fn Column.position_in(self, names: [Text]) -> Size? fails BadFile {
  if @is_required {
    count = names.count(name => name == @name)
    if count == 0 { fail BadFile { reason: "lacks the column {@name}" } }
    if count > 1 { fail BadFile { reason: "repeats the column {@name}" } }
  }

  names.find_where(name => name == @name)
}

// One row's cells, in the order of Column.all. One that the row lacks is blank.
type Cells { texts: List<Str> }

fn Header.cells(self, line: [u8]) -> Cells fails BadRow {
  cells = cells_of(line.utf8() else fail BadRow { reason: "the row isn't UTF-8" })
  if cells.size > @width {
    fail BadRow { reason: "the row has {cells.size} cells, but the first line has {@width}" }
  }

  var texts: List<Str> = List.filled(Column.all.size, "")
  for index, column in Column.all {
    if @positions[index] is some(at) and at < cells.size {
      texts[index] = cells[at]
    } else if column.is_required {
      fail BadRow { reason: "the row stops short of {column.name}" }
    }
  }

  Cells { texts }
}

pub fn Header.read_row(self, line: [u8]) -> Row fails BadRow {
  cells = @cells(line)
  depth = cells.at(:coverage_depth)
  if not (depth.is_empty() or depth.equals_no_case_ascii("fulltext")) {
    fail BadRow { reason: "coverage_depth is {json.quote(depth)}, but must be fulltext or blank" }
  }

  Row {
    title: cells.at(:publication_title),
    identifiers: [cells.at(:print_identifier), cells.at(:online_identifier)]
      .filter(cell => not cell.is_empty())
      .map(cell => copy cell),
    first: cells.end(:date_first_issue_online, :num_first_vol_online, :num_first_issue_online),
    last: cells.end(:date_last_issue_online, :num_last_vol_online, :num_last_issue_online),
    embargo: cells.value<Embargo>(:embargo_info),
    url: Link.read(cells.at(:title_url)),
  }
}

fn Cells.at(self, column: Column) -> Str { @texts[Int(column)] }

fn Cells.end(self, date: Column, volume: Column, issue: Column) -> Details fails BadRow {
  Details {
    date: @value<Period>(date),
    volume: @value<Label>(volume),
    issue: @value<IssueLabel>(issue),
  }
}

// Reads a cell just as the catalog's JSON is read, or returns none if it's blank.
fn Cells.value<T: FromText>(self, column: Column) -> T? fails BadRow {
  cell = @at(column)
  if cell.is_empty() { return none }
  T.read(cell) else fail BadRow { reason: "{column.name} is {json.quote(cell)}, but {T.misfit}" }
}
