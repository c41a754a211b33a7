import ./samples { board_of }

const header = "wire,from,to,gauge,group\n"

fn parse(text: Str) -> WireList { WireList.parse(text, board_of(["a0 b0 9", "b0 c0 9"])) }

fn complaint(text: Str) -> Text {
  _ = parse(text) catch e { return e.message.unquoted() }
  "no complaint"
}

test "a group's wires share a leg if they join the same pegs, either way round" {
  list = parse(header + "w,a0,b0,1,g\nx,a0,c0,2,g\ny,a0,b0,3,h\nz, b0 ,a0,4, g\n")
  expect list.groups == [
    Group { legs: [Leg { from: 0, to: 1, area: 5 }, Leg { from: 0, to: 2, area: 2 }] },
    Group { legs: [Leg { from: 0, to: 1, area: 3 }] },
  ]
  expect list.wires.map(wire => (wire.group, wire.leg)) == [(0, 0), (0, 1), (1, 0), (0, 0)]
}

test "wires that name no group travel alone" {
  expect parse(header + "w,a0,b0,1,\nx,a0,b0,1,\n").groups.size == 2
}

test "spaces of any kind around a cell are dropped" {
  space = each(" ", "\t", "\u{a0}", "\u{3000}")
  quote = each("", "\"")
  rows = ["w,a0,b0,1,g", "x,a0,b0,2,g", "y,a0,b0,3,", "z,a0,b0,4,"]
  var padded = header + rows[0]
  for row in rows[1..] {
    cells = row.split(',').map(cell => " {quote}{space}{cell}{space}{quote} ")
    padded.add("\n{cells.join(",")}")
  }

  expect parse(padded) == parse(header + rows.join("\n"))
  expect complaint("{header}{space},a0,b0,1,\n").contains("can't be blank")
}

test "a no-break space neither splits a group nor makes one" {
  expect parse(header + "w,a0,b0,1,can\nx,a0,b0,1,can\u{a0}\n").groups.size == 1
  expect parse(header + "w,a0,b0,1,\u{a0}\nx,a0,b0,1,\u{a0}\n").groups.size == 2
}

test "a list may have no wires, extra columns, and its columns in any order" {
  expect parse(header).wires.is_empty()
  expect parse("\u{feff}group,colour,gauge,to,from,wire\r\n,red,3,c0,b0,w\r\n").wires
    == [Wire { name: "w", from: 1, to: 2, area: 3, group: 0, leg: 0 }]
}

test "a list with a mistake is refused" {
  expect complaint(header + "w,a0,b0,1,\nw,a0,b0,1,\n") == "wire w: it's listed twice"
  expect complaint(header + "w,z,b0,1,\n") == "wire w: the board has no peg z"
  expect complaint(header + "w,a0,z,1,\n") == "wire w: the board has no peg z"
  expect complaint(header + "w,a0,b0,10,\n") == "wire w: the board has no gauge 10"
  expect complaint(header + ",a0,b0,1,\n").contains("line 2")
  expect complaint(header + "w,a0,b0\n").contains("line 2")
  expect complaint("wire,from,to,gauge\nw,a0,b0,1\n").contains("group")
}

test "a file that was cut off before its first wire isn't taken for an empty list" {
  expect complaint(each("", "wire,fr")) != "no complaint"
}
