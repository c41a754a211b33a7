import ./samples { report_file }

fn complaint(text: Str) -> Text {
  _ = Earlier.parse(text) catch e { return e.message.unquoted() }
  "no complaint"
}

fn routes_in(text: Str) -> List<Text> {
  Earlier.parse(text).routes.map((name, pegs) => "{name}: {pegs.join(" ")}")
}

test "the routed wires are read in order, whatever their pegs are" {
  expect routes_in(report_file(["x b0 a0", "y", "w z9 z9"])) == ["x: b0 a0", "w: z9 z9"]
  expect routes_in(`{"wires":[{"status":"routed","wire":"w","pegs":[]}]}`) == ["w: "]
  expect routes_in(report_file([])).is_empty()
}

test "nothing else is read, and the fields may come in any order" {
  text = `
    {"channels":7,"changes":null,"wires":[
      {"pegs":["a0"],"note":{},"wire":"w","reason":1,"status":"routed"},
      {"status":"unrouted","wire":"x","pegs":7,"reason":"mislaid","blocked_by":null},
      {"pegs":["a0"],"wire":"y","status":"unrouted"}
    ]}
    `
  expect routes_in(text) == ["w: a0"]
}

test "a wire can't be named twice, whether or not it was routed" {
  routes: List<Text> = [each("w a0", "w"), "x a0", each("w a0", "w")]
  expect complaint(report_file(routes)) == "wire w: it's listed twice"
}

test "a report of another form is refused, with the place that's wrong" {
  good = report_file(["v", "w a0 b0"])
  expect complaint(each("\{}", `{"wires":null}`, `{"wires":{}}`)).contains("wires")
  expect complaint(good.replace(`"routed"`, `"laid"`)).contains("wires[1]")
  expect complaint(good.replace(`"status":"routed",`, "")).contains("status")
  expect complaint(good.replace(`,"wire":"v"`, "")).contains("wires[0].wire")
  expect complaint(good.replace(`"w"`, "7")).contains("wires[1].wire")
  expect complaint(good.replace(`"pegs"`, `"pins"`)).contains("wires[1].pegs")
  expect complaint(good.replace(`["a0","b0"]`, "null")).contains("wires[1].pegs")
  expect complaint(good.replace(`"b0"`, "7")).contains("wires[1].pegs[1]")
  expect Earlier.parse(each("", "[]", "[[]]", good[..20], good + "x")) fails InvalidInput { .. }
}
