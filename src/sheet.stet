// Reads the wire list's rows as people write them. It mends the slips that they can't see in a
// spreadsheet, and refuses those that would lose a wire or its limit.
import csv
import unicode
import ./board { InvalidInput }

// The library refuses a name that has only plain spaces and tabs, since it can give the row's line.
type WireName = Text where not it.bytes.all(byte => byte is ' ' | '\t'), "can't be blank"

pub data Row {
  wire: WireName,
  from: Text,
  to: Text,
  gauge: Text,
  group: Text,
  max_length: Text = "",
}

Row is csv.Csv

// Returns the rows with their cells cleaned, or refuses the list.
pub fn read_rows(text: Str) -> List<Row> {
  strict = trim_around_quotes(text)
  {
    refuse_swallowed_rows(strict)
    headings = read_headings(strict)
    refuse_near_miss(headings.names)
    decode(with_headings(strict, headings)).map(row => row.cleaned())
  } catch e {
    fail match e {
      InvalidInput(invalid) => invalid
      else => InvalidInput { message: "{e}" }
    }
  }
}

fn decode(text: Str) -> List<Row> {
  records = csv.RecordOptions { allow_missing: ["max_length"] }
  csv.decode_with<Row>(text, csv.Options {}, records: records)
}

// This is the only place where a row's cells are cleaned.
fn Row.cleaned(self) -> Row {
  Row {
    wire: WireName.of(unicode.trim(@wire))
      else fail InvalidInput { message: "a wire's name can't be blank" },
    from: unicode.trim(@from),
    to: unicode.trim(@to),
    gauge: unicode.trim(@gauge),
    group: group_name(@group),
    max_length: unicode.trim(@max_length),
  }
}

// Returns the one spelling that stands for all those of a group's name that look the same.
fn group_name(cell: Str) -> Text {
  var visible = ""
  for c in cell.chars {
    if not unicode.is_default_ignorable(c) {
      visible.push_char(if c.is_space() { ' ' } else { c })
    }
  }

  // This comes last, since an invisible character can keep an accent from its letter.
  unicode.nfc(visible.trim())
}

fn is_unseen(c: Char) -> Bool { c.is_space() or unicode.is_default_ignorable(c) }

// Drops what's unseen around each quoted cell, and at the start, where a byte-order mark may be.
// The library's option of this name only drops plain spaces and tabs.
fn trim_around_quotes(text: Str) -> Text {
  var pieces = text.split('"').list()
  last = pieces.size - 1
  for i in 0..=last by 2 {  // These are the pieces that are outside quotes.
    var piece = unicode.split_prefix_where(pieces[i], c => is_unseen_in_line(c)).1
    if i < last {
      piece = unicode.split_suffix_where(piece, c => is_unseen_in_line(c)).0
    }

    // With nothing left between them, two quotes would be read as one that's inside a cell.
    if not piece.is_empty() or i == 0 or i == last { pieces[i] = piece }
  }

  pieces.join("\"")
}

fn is_unseen_in_line(c: Char) -> Bool { is_unseen(c) and c != '\n' and c != '\r' }

// Two ditto marks (") quote all that's between them, and a row has at least four commas. This looks
// at the headings and the extra columns too, before a line break is trimmed from any cell.
fn refuse_swallowed_rows(text: Str) {
  var reader = csv.reader(text, ',')
  while reader.next() {
    if reader.row.any(cell => (cell.has('\n') or cell.has('\r')) and cell.count(",") >= 4) {
      sign: LogLine = "has a cell with a line break and four or more commas"
      harm: LogLine = "its quotes may have swallowed another row"
      fail InvalidInput { message: "the row that begins on line {reader.line} {sign}, so {harm}" }
    }
  }
}

// The first row's cells, with nothing unseen around them. An empty file has none.
data Headings { names: List<Text> = [], row_number: Size = 1 }

fn read_headings(text: Str) -> Headings {
  var reader = csv.reader(text, ',')
  if not reader.next() { return Headings {} }
  Headings {
    names: reader.row.map(cell => Text(unicode.trim_where(cell, c => is_unseen(c)))),
    row_number: reader.row_number,
  }
}

// A list needn't have limits, so nothing else would show that their heading is wrong.
fn refuse_near_miss(headings: [Text]) {
  if headings.has("max_length") { return }
  for heading in headings {
    lower = heading.lower_ascii()
    if lower.contains("max") and lower.contains("len") {
      fail InvalidInput {
        message: "the heading {quoted_line(heading)} has to be max_length if its column holds limits",
      }
    }
  }
}

// Rewrites the list with these headings, and with each row on the line where it was.
fn with_headings(text: Str, headings: Headings) -> Text {
  // The library refuses a repeated heading unless it's empty, but an extra column is just ignored.
  columns = csv.column_names<Row>()
  var changes = List<csv.Change>(), seen = Set<Text>()
  for column, name in headings.names {
    is_wanted = seen.add(name) or columns.has(name)
    changes.push(:set(headings.row_number, column, if is_wanted { name } else { "" }))
  }

  // Blank lines stand in for any line breaks that were dropped.
  changed = csv.with_changes(text, csv.Writer.for_programs(','), changes)
  "\n".repeat(text.count("\n") - changed.count("\n")) + changed
}
