import ./measures { complaint }
import ./samples { board_of, earlier_of, report_file }

fn routes_in(text: Str) -> List<Text> {
  Earlier.parse(text).routes.map((name, pegs) => "{name}: {pegs.join(" ")}")
}

test "the routed wires are read in order, whatever their pegs are" {
  expect routes_in(report_file(["x b0 a0", "y", "w z9 z9"])) == ["x: b0 a0", "w: z9 z9"]
  expect routes_in(`{"wires":[{"status":"routed","wire":"w","pegs":[]}]}`) == ["w: "]
  expect routes_in(report_file([])).is_empty()
}

test "nothing else is read, and the fields may come in any order" {
  text = `
    {"channels":7,"changes":null,"wires":[
      {"pegs":["a0"],"note":{},"wire":"w","reason":1,"status":"routed"},
      {"status":"unrouted","wire":"x","pegs":7,"reason":"mislaid","blocked_by":null},
      {"pegs":["a0"],"wire":"y","status":"unrouted"}
    ]}
    `
  expect routes_in(text) == ["w: a0"]
}

test "a wire can't be named twice, whether or not it was routed" {
  routes: List<Text> = [each("w a0", "w"), "x a0", each("w a0", "w")]
  expect complaint(Earlier.parse, report_file(routes)) == "wire w: it's listed twice"
}

test "a report of another form is refused, with the place that's wrong" {
  good = report_file(["v", "w a0 b0"])
  expect complaint(Earlier.parse, each("\{}", `{"wires":null}`, `{"wires":{}}`)).contains("wires")
  expect complaint(Earlier.parse, good.replace(`"routed"`, `"laid"`)).contains("wires[1]")
  expect complaint(Earlier.parse, good.replace(`"status":"routed",`, "")).contains("status")
  expect complaint(Earlier.parse, good.replace(`,"wire":"v"`, "")).contains("wires[0].wire")
  expect complaint(Earlier.parse, good.replace(`"w"`, "7")).contains("wires[1].wire")
  expect complaint(Earlier.parse, good.replace(`"pegs"`, `"pins"`)).contains("wires[1].pegs")
  expect complaint(Earlier.parse, good.replace(`["a0","b0"]`, "null")).contains("wires[1].pegs")
  expect complaint(Earlier.parse, good.replace(`"b0"`, "7")).contains("wires[1].pegs[1]")
  expect Earlier.parse(each("", "[]", "[[]]", good[..20], good + "x")) fails InvalidInput { .. }
}

// A square from a0 (peg 0) round to a1 (peg 3), with a tail from b1 (peg 2) to c1 (peg 4).
fn square() -> Board {
  board_of(["a0 b0 0", "b1 b0 0", "b1 a1 0", "a0 a1 0", "b1 c1 0"])
}

test "an old route is found either way round, and needn't be shortest" {
  earlier = earlier_of([each("w a0 b0 b1 a1", "w a1 b1 b0 a0")])
  expect earlier.route_between(square(), "w", 0, 3)
    == Route { pegs: [0, 1, 2, 3], channels: [0, 1, 2] }
}

test "an old route isn't found with other ends, a missing peg or channel, or a repeated peg" {
  route = each(
    "w",
    "x a0 a1",
    "W a0 a1",
    "w a0",
    "w a0 b0",
    "w b1 a1",
    "w a0 a1 b1",
    "w a0 z9 a1",
    "w A0 a1",
    "w a0 b1 a1",
    "w a0 a0 a1",
    "w a0 b0 a0 a1",
    "w a0 b0 b1 c1 b1 a1",
  )

  expect earlier_of([route]).route_between(square(), "w", 0, 3) is none
}

test "only a single peg is a route for a wire whose two ends are the same" {
  expect earlier_of(["w a0"]).route_between(square(), "w", 0, 0)
    == Route { pegs: [0], channels: [] }
  expect earlier_of([each("w b0", "w a0 a0", "w a0 b0 b1 a1 a0")])
      .route_between(square(), "w", 0, 0)
    is none
  expect Earlier { routes: Map.of_pairs([("w", [])]) }.route_between(square(), "w", 0, 0) is none
}
