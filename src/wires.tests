import ./measures { complaint }
import ./samples { header, limits_header, parse_list }

// ## Wires, groups and legs

test "a group's wires share a leg if they join the same pegs, either way round" {
  list = parse_list(header + "w,a0,b0,1,g\nx,a0,c0,2,g\ny,a0,b0,3,h\nz, b0 ,a0,4, g\n")
  expect list.groups == [
    Group { legs: [Leg { from: 0, to: 1, area: 5 }, Leg { from: 0, to: 2, area: 2 }] },
    Group { legs: [Leg { from: 0, to: 1, area: 3 }] },
  ]
  expect list.wires.map(wire => (wire.group, wire.leg)) == [(0, 0), (0, 1), (1, 0), (0, 0)]
}

test "wires that name no group travel alone" {
  expect parse_list(header + "w,a0,b0,1,\nx,a0,b0,1,\n").groups.size == 2
}

test "a list with a mistake is refused" {
  expect complaint(parse_list, header + "w,a0,b0,1,\nw,a0,b0,1,\n") == "wire w: it's listed twice"
  expect complaint(parse_list, header + "w,z,b0,1,\n") == "wire w: the board has no peg z"
  expect complaint(parse_list, header + "w,a0,z,1,\n") == "wire w: the board has no peg z"
  expect complaint(parse_list, header + "w,a0,b0,10,\n") == "wire w: the board has no gauge 10"
  expect complaint(parse_list, header + ",a0,b0,1,\n").contains("line 2")
  expect complaint(parse_list, header + "w,a0,b0\n").contains("line 2")
  expect complaint(parse_list, "wire,from,to,gauge\nw,a0,b0,1\n").contains("group")
}

// ## Limits

fn limit_in(cell: Str) -> Limit? {
  parse_list("{limits_header}w,a0,b0,1,,\"{cell}\"\n").wires[0].limit
}

test limit_in {
  ""                         => none
  " \u{a0}"                  => none
  "0"                        => 0
  "0.01"                     => 1
  "120.5"                    => 12_050
  "\u{a0}120.05 "            => 12_005
  "000000000000000000000007" => 700
  "1000000"                  => 100_000_000
  "1000000.00"               => 100_000_000
}

test "any other limit is refused, and the message names the wire" {
  cell = each(
    "1000000.01",
    "1000001",
    "99999999999999999999",
    "120.125",
    "1.500",
    "5.",
    ".5",
    ".",
    "1.2.",
    "-1",
    "-0",
    "+1",
    "1.-5",
    "1.+5",
    "1e3",
    "1,000",
    "1_000",
    "1 000",
    "1. 5",
    "12mm",
    "none",
    "\u{661}",
    "1.\u{661}",
  )

  expect complaint(parse_list, "{limits_header}v,a0,b0,1,,5\nstub,a0,b0,1,,\"{cell}\"\n")
    .starts_with("wire stub: max_length ")
}

test "a limit is read exactly" (limit: Limit) {
  expect limit_in("{limit / 100}.{(limit % 100).zero_pad(2)}") == limit
}

test "a leg has the least limit of its own wires" {
  list = parse_list(
    limits_header
      + "u,a0,b0,1,g,\nv,a0,b0,1,g,30\nw,b0,a0,1,g,20\nx,a0,b0,1,g,40\ny,a0,b0,1,g,\nz,a0,c0,1,g,\n"
  )

  expect list.groups[0].legs.map(leg => leg.limit()) == [2000, none]
  expect list.wires.map(wire => wire.limit) == [none, 3000, 2000, 4000, none, none]
}
