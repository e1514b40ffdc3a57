import json
import ./scenario { Scenario }

const pieces: List<Text> = ["van", " ", "\u{a0}", "(", "down)", "(down)", "1/2 held by "]

// The report on one order that's held by a service that's up, or none if the names are refused.
fn report_with(service: Str, order: Str) -> Text? {
  input = `{"services": [{"name": SERVICE}], "orders": [{"name": ORDER, "origin": SERVICE}]}`
    .replace("SERVICE", json.quote(service))
    .replace("ORDER", json.quote(order))
  var run = Simulation(Scenario.read(input) catch _ { return none }, 1)
  while run.step(0) is not none {}
  report(run)
}

test "whatever the names, only a line on credit is indented, and no service that's up looks down" {
  name = "{each(pieces)}{each(pieces)}{each(pieces)}"
  (service, order) = each<(Str, Str)>((name, "boots"), ("shop", name))
  text = report_with(service, order) else {
    expect name.starts_with(" ") or name.starts_with("\u{a0}") or service.contains("(down)")
    return
  }

  [heading, place] = text.lines() else panic("there's one order, in one place")
  expect not heading.char_list()[0].is_space()
  expect place.starts_with("  1 held by ") and not place.contains("(down)")
}
