// The wire list's text as people write it, with the slips that they can't see in a spreadsheet.
import csv
import unicode
import ./board { InvalidInput }

fn is_unseen(c: Char) -> Bool { c.is_space() or unicode.is_default_ignorable(c) }

// Returns the one spelling that stands for all those of a group's name that look the same.
pub fn group_name(cell: Str) -> Text {
  var visible = ""
  for c in cell.chars {
    if not unicode.is_default_ignorable(c) {
      visible.push_char(if c.is_space() { ' ' } else { c })
    }
  }

  // This comes last, since an invisible character can keep an accent from its letter.
  unicode.nfc(visible.trim())
}

// Rewrites a list as strict CSV with nothing unseen around its headings, and each row on the line
// where it was. `columns` has the headings that are read.
pub fn tidy(text: Str, columns: [Text]) -> Text {
  strict = trim_around_quotes(text)
  {
    refuse_swallowed_rows(strict)
    with_plain_headings(strict, columns)
  } catch e {
    fail match e {
      InvalidInput(invalid) => invalid
      else => InvalidInput { message: "{e}" }
    }
  }
}

// Drops what's unseen around each quoted cell, and at the start, where a byte-order mark may be.
// The library's option of this name only drops plain spaces and tabs.
fn trim_around_quotes(text: Str) -> Text {
  var pieces = text.split('"').list()
  last = pieces.size - 1
  for i in 0..=last by 2 {  // These are the pieces that are outside quotes.
    var piece = unicode.split_prefix_where(pieces[i], c => is_unseen_in_line(c)).1
    if i < last {
      piece = unicode.split_suffix_where(piece, c => is_unseen_in_line(c)).0
    }

    // With nothing left between them, two quotes would be read as one that's inside a cell.
    if not piece.is_empty() or i == 0 or i == last { pieces[i] = piece }
  }

  pieces.join("\"")
}

fn is_unseen_in_line(c: Char) -> Bool { is_unseen(c) and c != '\n' and c != '\r' }

// Two ditto marks (") quote all that's between them, and a row has at least four commas. This looks
// at the headings and the extra columns too, before a line break is trimmed from any cell.
fn refuse_swallowed_rows(text: Str) {
  var reader = csv.reader(text, ',')
  while reader.next() {
    if reader.row.any(cell => (cell.has('\n') or cell.has('\r')) and cell.count(",") >= 4) {
      sign: LogLine = "has a cell with a line break and four or more commas"
      harm: LogLine = "its quotes may have swallowed another row"
      fail InvalidInput { message: "the row that begins on line {reader.line} {sign}, so {harm}" }
    }
  }
}

fn with_plain_headings(text: Str, columns: [Text]) -> Text {
  var reader = csv.reader(text, ',')
  if not reader.next() { return text }
  headings = reader.row.map(cell => Text(unicode.trim_where(cell, c => is_unseen(c))))
  refuse_near_miss(headings)

  // The library refuses a repeated heading unless it's empty, but an extra column is just ignored.
  var changes = List<csv.Change>(), seen = Set<Text>()
  for column, heading in headings {
    is_wanted = seen.add(heading) or columns.has(heading)
    changes.push(:set(reader.row_number, column, if is_wanted { heading } else { "" }))
  }

  // Blank lines stand in for any line breaks that were dropped.
  changed = csv.with_changes(text, csv.Writer.for_programs(','), changes)
  "\n".repeat(text.count("\n") - changed.count("\n")) + changed
}

// A list needn't have limits, so nothing else would show that their heading is wrong.
fn refuse_near_miss(headings: [Text]) {
  if headings.has("max_length") { return }
  for heading in headings {
    lower = heading.lower_ascii()
    if lower.contains("max") and lower.contains("len") {
      fail InvalidInput {
        message: "the heading {quoted_line(heading)} has to be max_length if its column holds limits",
      }
    }
  }
}
