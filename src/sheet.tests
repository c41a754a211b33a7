// These read each list into wires, since that's what a slip in it could change.
import ./measures { complaint }
import ./samples { header, limits_header, parse_list }
import ./wires

// ## Spaces and invisible characters to try

// The first and last code point of each run in Unicode's White_Space.
const space_runs: List<(u32, u32)> = [
  (0x20, 0x20),
  (0xa0, 0xa0),
  (0x9, 0xd),
  (0x85, 0x85),
  (0x1680, 0x1680),
  (0x2000, 0x200a),
  (0x2028, 0x2029),
  (0x202f, 0x202f),
  (0x205f, 0x205f),
  (0x3000, 0x3000),
]

// The same for Default_Ignorable_Code_Point.
const invisible_runs: List<(u32, u32)> = [
  (0x200b, 0x200f),
  (0xfeff, 0xfeff),
  (0xad, 0xad),
  (0x34f, 0x34f),
  (0x61c, 0x61c),
  (0x115f, 0x1160),
  (0x17b4, 0x17b5),
  (0x180b, 0x180f),
  (0x202a, 0x202e),
  (0x2060, 0x206f),
  (0x3164, 0x3164),
  (0xfe00, 0xfe0f),
  (0xffa0, 0xffa0),
  (0xfff0, 0xfff8),
  (0x1bca0, 0x1bca3),
  (0x1d173, 0x1d17a),
  (0xe0000, 0xe0fff),
]

data Pick { run: u8, offset: u16 }

fn Pick.among(self, runs: [(u32, u32)]) -> Char {
  (first, last) = runs[Int(@run) % runs.size]
  Char.of(first + u32(@offset) % (last - first + 1)) else panic("a run has only characters")
}

type Picks = List<Pick> where it.size <= 3

// Spaces and invisible characters to put around a cell, inside its quotes and outside them.
data Padding { inside: (Picks, Picks), outside: (Picks, Picks), is_quoted: Bool }

fn unseen(picks: Picks) -> Text {
  picks.map(pick => "{pick.among(space_runs + invisible_runs)}").join("")
}

// Outside quotes, a line break would end the row.
fn unseen_in_line(picks: Picks) -> Text { unseen(picks).replace("\n", "").replace("\r", "") }

fn Padding.around(self, cell: Str) -> Text {
  inner = if @is_quoted { "\"{unseen(@inside.0)}{cell}{unseen(@inside.1)}\"" } else { Text(cell) }
  unseen_in_line(@outside.0) + inner + unseen_in_line(@outside.1)
}

// ## Headings

test "a list may have no wires, extra columns, and its columns in any order" {
  expect parse_list(header).wires.is_empty()
  expect parse_list("\u{feff}group,colour,gauge,to,from,wire\r\n,red,3,c0,b0,w\r\n").wires
    == [wires.Wire { name: "w", from: 1, to: 2, area: 3, group: 0, leg: 0 }]
}

test "a file that was cut off before its first wire isn't taken for an empty list" {
  expect complaint(parse_list, each("", "wire,fr")) != "no complaint"
}

test "spaces and invisible characters around the headings change nothing" (
  paddings: [Padding; 10],
) {
  headings = "wire,from,to,gauge,group,max_length,note,{each("size", "note")},,".split(',').list()
  padded = List.filled_by(10, i => paddings[i].around(headings[i])).join(",")
  rows = "\nw,a0,b0,1,g,12.5,,,,\n,,,,,,,,,\nx,a0,c0,2,g,,red,7,,\n"
  expect parse_list(padded + rows) == parse_list(limits_header + "w,a0,b0,1,g,12.5\nx,a0,c0,2,g,\n")
  expect complaint(parse_list, "{padded}{rows},a0,b0,1,,,,,,\n")
    .contains("line {padded.count("\n") + 5}")
}

test "neither of two columns with one heading is chosen over the other" (padding: Padding) {
  heading = each("group", "max_length")
  expect complaint(parse_list, "wire,from,to,gauge,group,max_length,{padding.around(heading)}\n")
    .contains("two columns have the same name")
}

type Filler = Int where 0 <= it < 7
const fillers: List<Text> = ["", "_", " ", "imum ", "gth", " (mm)", "\u{200b}."]

test "a column that looks as if it holds limits is read or refused, and any other is ignored" (
  capitals: [Bool; 6],
  around: [Filler; 3],
  is_turned: Bool,
  padding: Padding,
) {
  letters = List.filled_by(6, i => {
    letter = "maxlen"[i..i + 1]
    if capitals[i] { letter.upper_ascii() } else { Text(letter) }
  })

  words = [letters[..3].join(""), letters[3..].join("")]
  (first, second) = if is_turned { (words[1], words[0]) } else { (words[0], words[1]) }
  start = fillers[around[0]] + first + fillers[around[1]]
  heading = each(start + second + fillers[around[2]], "max_length")
  list_with = "wire,from,to,gauge,group,HEADING\nw,a0,b0,1,,7\n"
  text = list_with.replace("HEADING", padding.around(heading))
  if heading.trim() == "max_length" {
    expect parse_list(text).wires[0].limit == 700
  } else {
    expect complaint(parse_list, text).contains(heading.trim().trim_prefix("\u{200b}"))
  }

  expect parse_list(list_with.replace("HEADING", padding.around(start))).wires[0].limit is none
}

// ## Cells

test "spaces of any kind around a cell are dropped" {
  space = each(" ", "\t", "\u{a0}", "\u{3000}")
  quote = each("", "\"")
  rows = ["w,a0,b0,1,g", "x,a0,b0,2,g", "y,a0,b0,3,", "z,a0,b0,4,"]
  var padded = header + rows[0]
  for row in rows[1..] {
    cells = row.split(',').map(cell => " {quote}{space}{cell}{space}{quote} ")
    padded.add("\n{cells.join(",")}")
  }

  expect parse_list(padded) == parse_list(header + rows.join("\n"))
  expect complaint(parse_list, "{header}{space},a0,b0,1,\n").contains("can't be blank")
}

test "a wire's name that's blank is refused, with its line if it has only plain spaces and tabs" {
  expect complaint(parse_list, "{header}{each("", " ", " \t")},a0,b0,1,\n")
    .contains("be blank, on line 2")
  expect complaint(parse_list, "{header} \u{a0},a0,b0,1,\n") == "a wire's name can't be blank"
}

test "any other name is matched with its invisible characters and its accents as they're written" {
  expect parse_list(
    header + "w,a0,b0,1,\nw\u{200b},a0,b0,1,\n\u{fc},a0,b0,1,\nu\u{308},a0,b0,1,\n"
  ).wires.map(wire => wire.name) == ["w", "w\u{200b}", "\u{fc}", "u\u{308}"]
  expect complaint(parse_list, header + "w,a0\u{200b},b0,1,\n").contains("no peg")
  expect complaint(parse_list, "group,wire,from,to,gauge\n,w,a0,b0,1\u{200b}").contains("no gauge")
}

// ## Groups' names

test "a no-break space neither splits a group nor makes one" {
  expect parse_list(header + "w,a0,b0,1,can\nx,a0,b0,1,can\u{a0}\n").groups.size == 1
  expect parse_list(header + "w,a0,b0,1,\u{a0}\nx,a0,b0,1,\u{a0}\n").groups.size == 2
}

// What a reader sees in a group's name. No two of these look the same.
table Glyph   | spellings: List<Text> {
  gap         | [" "]
  small_u     | ["u"]
  capital_u   | ["U"]
  two         | ["2"]
  raised_two  | ["\u{b2}"]
  umlaut      | ["\u{fc}", "u\u{308}"]
  two_accents | ["\u{1ec7}", "e\u{323}\u{302}", "e\u{302}\u{323}", "\u{ea}\u{323}"]
}

type Look = List<Glyph> where it.size <= 4

// One of the ways to type a name.
data Typing { choices: [Pick; 4], invisibles: [Pick?; 8], padding: Padding }

fn Typing.of(self, look: [Glyph]) -> Text {
  var name = ""
  for i, glyph in look {
    choice = @choices[i]
    spelling = glyph.spellings[Int(choice.run) % glyph.spellings.size]
    for j, c in spelling.char_list() {
      name.push_char(if glyph is :gap { choice.among(space_runs) } else { c })
      if @invisibles[(2 * i + j) % 8] is some(pick) { name.push_char(pick.among(invisible_runs)) }
    }
  }

  needs_quotes = name.has('\n') or name.has('\r')
  Padding { ..@padding, is_quoted: @padding.is_quoted or needs_quotes }.around(name)
}

fn without_end_gaps(look: [Glyph]) -> List<Glyph> {
  first = look.find_where(glyph => glyph is not :gap) else return []
  last = look.find_last_where(glyph => glyph is not :gap) else first
  copy look[first..last + 1]
}

test "two wires share a group just if their groups' names look the same, and aren't blank" (
  look: Look,
  other: Look,
  typings: (Typing, Typing),
  position: u8,
  glyph: Glyph,
) {
  var nearly = copy look
  nearly.insert(Int(position) % (look.size + 1), glyph)
  second = each(look, other, copy nearly.first_items(4))
  list = parse_list(header + "w,a0,b0,1,{typings.0.of(look)}\nx,a0,b0,1,{typings.1.of(second)}\n")
  seen = without_end_gaps(look)
  expect (list.groups.size == 1) == (seen == without_end_gaps(second) and not seen.is_empty())
}

// ## Quotes that swallow a row

type Dittos = [Bool; 5]
type Column = Int where 0 <= it < 7

test "quotes that reach over any rows, in any column, never cost a wire" (
  dittos: Dittos,
  column: Column,
  has_notes: Bool,
) {
  width = if has_notes { 7 } else { 5 }
  var lines = List<Text>()
  for i, is_ditto in dittos {
    line = if i == 0 { "wire,from,to,gauge,group,note,more" } else { "w{i},a0,b0,1,g,red," }
    var cells = line.split(',').list()
    if is_ditto { cells[column % width] = "\"" }
    lines.push(cells[..width].join(","))
  }

  text = "\n" + lines.join(each("\n", "\r\n"))
  match dittos.find(true) {
    some(first) => expect complaint(parse_list, text).contains("line {first + 2}")
    none => expect parse_list(text).wires.size == 4
  }
}

type NotePart = word | comma | quote | lf | cr
type Note = List<NotePart> where it.size <= 12
type CommaCount = Int where 0 <= it <= 4

table NotePart.written(self) -> Str {
  :word  => "red"
  :comma => ","
  :quote => "\"\""
  :lf    => "\n"
  :cr    => "\r"
}

test "a note is refused just if it has a line break and four commas, and its row's line is given" (
  note: Note,
  more_commas: CommaCount,
) {
  cell = note.map(part => Text(part.written())).join("") + ",".repeat(more_commas)
  text = "wire,from,to,gauge,group,first,second\n"
    + "v,a0,b0,1,,\"a,b,\nc,d\",\"a,b,c,d,e\"\n\n"
    + "w,a0,b0,1,,\"a\nb\",\"{cell}\"\n"
  if (note.has(:lf) or note.has(:cr)) and note.count(part => part is :comma) + more_commas >= 4 {
    expect complaint(parse_list, text).contains("line 5")
  } else {
    expect parse_list(text).wires.size == 2
  }
}
