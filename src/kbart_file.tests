import random
import ./samples { cite, kbart_columns, kbart_of, kbart_line }

fn only_row(contents: [u8]) -> Row {
  sheet = split(contents)
  [line] = sheet.rows else panic("the file should have one row")
  sheet.header.read_row(line.bytes)
}

// Returns what's wrong with a file or its row, or "" if nothing is.
fn fault_in(contents: [u8]) -> Text {
  _ = only_row(contents) catch e {
    return match e {
      BadFile(file) => "{file.reason}"
      BadRow(row) => row.reason
    }
  }

  ""
}

test "columns are found in any order or case, among others, and cells are trimmed" (seed: u64) {
  names = "{kbart_columns}|notes|notes".split('|').map(name => copy name)
  cells = `"Pond"|a|b|2020|1|2|2021-03|3|52/1|P1Y|FullText|x|`.split('|').list()
  var order = List.filled_by(names.size, at => at), rng = random.new(seed)
  rng.shuffle(edit order)
  file = kbart_of(
    [order.map(at => cells[at]).join(" |\u{a0}")],
    order
      .map(at => if rng.below(2) == 0 { names[at] } else { names[at].upper_ascii() })
      .join(" | "),
  )
  expect only_row(each(file, "\u{feff}" + file.replace("\n", "\r\n"), copy file.trim_suffix("\n")))
    == Row {
      title: `"Pond"`,
      identifiers: ["a", "b"],
      first: cite("2020", "1", "2"),
      last: cite("2021-03", "3", "52/1"),
      embargo: Embargo.read("P1Y"),
    }
}

test "blank cells are left out" {
  expect only_row(kbart_of([kbart_line("||b", first: " |2|")]))
    == Row { title: "", identifiers: ["b"], first: cite("", "2"), last: cite(""), embargo: none }
}

test "blank lines are ignored, but counted" {
  file = "\n" + kbart_of(["a", "", " \r", "||||||||||||", "b"])
  expect split(file).rows.map(line => line.number) == [3, 7]
}

test "every line is a row with its own number, in any mix of line endings" (
  contents: List<List<u8>>,
  seed: u64,
) {
  lines = contents.map(bytes => bytes.filter(byte => byte is not '\r' | '\n'))
  var rng = random.new(seed), file = concat([kbart_columns.replace("|", "\t"), "\tnotes"])
  var rows = List<Line>()
  for at, bytes in lines {
    // An LF just after a CR would be part of the same ending.
    endings: List<Str> = if file.last() == '\r' { ["\r", "\r\n"] } else { ["\r", "\r\n", "\n"] }
    file.extend(concat([try rng.choice(endings), bytes]))
    if not is_blank(bytes) { rows.push(Line { number: at + 2, bytes }) }
  }

  file.extend(each("", "\r", "\n", "\r\n"))
  expect split(file).rows == rows
}

test "a file is refused if it lacks or repeats a required column" {
  name = kbart_columns.split('|').list()[each(0..11)]
  expect fault_in(kbart_of([], kbart_columns.replace(name, "other"))) == "lacks the column {name}"
  expect fault_in(kbart_of([], "{kbart_columns}|{name.upper_ascii()}"))
    == "repeats the column {name}"
}

test "a file needs its first line, but no rows" {
  expect fault_in(each("", "\u{feff}\r\n")) == "has no line that names its columns"
  expect split(kbart_of([])).rows.is_empty()
}

test "a row may stop short only of columns that are ignored, and can't run over" {
  columns = "{kbart_columns}|notes"
  expect fault_in(kbart_of([kbart_line() + each("", "|x")], columns)) == ""
  expect fault_in(kbart_of([kbart_line() + "||"], columns))
    == "the row has 13 cells, but the first line has 12"
  expect fault_in(kbart_of(["|1234-5679|||||||"], columns)) == "the row stops short of embargo_info"
}

test "a row has to be UTF-8 even in an ignored column, whose name needn't be" {
  latin: List<u8> = ['\t', 0xe9, '\n']
  header = concat([kbart_columns.replace("|", "\t"), latin])
  row = kbart_line().replace("|", "\t")
  expect fault_in(concat([header, row])) == ""
  expect fault_in(concat([header, row, latin])) == "the row isn't UTF-8"
}

test "a cell that can't be read is named, with what it should be" {
  expect fault_in(kbart_of([kbart_line(depth: "abstracts")]))
    == `coverage_depth is "abstracts", but must be fulltext or blank`
  expect fault_in(kbart_of([kbart_line(embargo: "12 months")]))
    .starts_with(`embargo_info is "12 months", but must be an embargo such as P30D`)
  expect fault_in(kbart_of([kbart_line(last: "2025-02-30|1|1")]))
    .starts_with(`date_last_issue_online is "2025-02-30", but must be a date such as`)
}
