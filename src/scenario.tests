fn complaint(services: Str, orders: Str = "") -> Text {
  _ = Scenario.read("\{\"services\": [{services}], \"orders\": [{orders}]}") catch e {
    return "{e}"
  }

  "none"
}

const shop = `{"name": "shop"}`
const order = `{"name": "A", "origin": "shop"}`

expect complaint("") == "none"
expect complaint(shop, order) == "none"
expect complaint("{shop}, {shop}") == "two services are named shop"
expect complaint(shop, "{order}, {order}") == "two orders are named A"
expect complaint("", order) == "no service is named shop"
expect complaint(`{"name": "shop", "sends": [{"to": "bank"}]}`) == "no service is named bank"

test "a loop needs a limit on one of its routes" {
  ask = `{"name": "ask", "sends": [{"to": "answer"}]}`
  expect complaint(ask + `, {"name": "answer", "sends": [{"to": "ask"}]}`)
    == "the loop through ask, answer needs a route with max_hops"
  expect complaint(ask + `, {"name": "answer", "sends": [{"to": "ask", "max_hops": 9}]}`) == "none"
  expect complaint(`{"name": "echo", "sends": [{"to": "echo"}]}`)
    == "the loop through echo needs a route with max_hops"
}

test "a bad value is refused with its place" {
  expect complaint(`{"name": "a\nb"}`) == `"services[0].name": must be one line of printable text`
  expect complaint(`{"name": "a", "sends": [{"to": "a", "count": {"min": 2, "max": 1}}]}`)
    == `"services[0].sends[0].count": min is above max`
  expect complaint(`{"name": "a", "work_ticks": -1}`).starts_with(`"services[0].work_ticks"`)
  expect complaint(`{"name": "a", "send": []}`).contains("send")
  expect complaint(`{"name": "a", "batch_size": 0}`).starts_with(`"services[0].batch_size"`)
}

test "a blank name is refused, and so is a number over 2^56" {
  expect complaint(`{"name": " "}`) == `the name " " can't begin with a space`
  expect complaint(`{"name": ""}`) == `"services[0].name": must be one line of printable text`
  expect complaint(`{"name": "a", "work_ticks": 72057594037927936}`) == "none"
  expect complaint(`{"name": "a", "work_ticks": 72057594037927937}`)
    .starts_with(`"services[0].work_ticks"`)
}

expect Scenario.read(
  `{"services": [], "orders": [], "network": {"loss_percent": 100}}`
) fails json.Error { path: "network.loss_percent", .. }

expect Scenario.read(
  `{"services": [], "orders": [], "crashes": [{"service": "van", "at": 1}]}`
) fails names.BadName.unknown(:service, "van")

test "a service can only decline orders that exist" {
  expect complaint(`{"name": "shop", "declines": ["A", "A"]}`, order) == "none"
  expect complaint(`{"name": "shop", "declines": ["A", "B"]}`, order) == "no order is named B"
}

test "a standby has to be a service other than its route's own" {
  services = `{"name": "shop", "sends": [{"to": "courier", "standby": "NAME", "max_hops": 1}]},`
    + `{"name": "courier"}, {"name": "van"}`
  expect complaint(services.replace("NAME", each("van", "shop"))) == "none"
  expect complaint(services.replace("NAME", "bike")) == "no service is named bike"
  expect complaint(services.replace("NAME", "courier"))
    == "a route to courier can't have courier as its standby"
}

test "a loop through a standby needs a limit too" {
  services = `{"name": "shop", "sends": [{"to": "courier", "standby": "van"}]},`
    + `{"name": "courier"}, {"name": "van", "sends": [{"to": "shop"}]}`
  expect complaint(services) == "the loop through shop, van needs a route with max_hops"
  route = each(`"to": "courier"`, `"to": "shop"`)
  expect complaint(services.replace(route, route + `, "max_hops": 9`)) == "none"
  expect complaint(services.replace(`"standby": "van"`, `"standby": "shop"`))
    == "the loop through shop needs a route with max_hops"
}

const spaces =
  "\t\n\r \u{85}\u{a0}\u{1680}\u{2000}\u{2003}\u{200a}\u{200b}\u{202f}\u{205f}\u{3000}\u{feff}"

test "a name that begins with any kind of space is refused and quoted, wherever it is" {
  name = "{each(spaces.char_list())}{each("", "shop")}"
  (services, orders) = each(
    (`{"name": NAME}`, ""),
    (`{"name": "shop", "sends": [{"to": NAME}]}`, ""),
    (`{"name": "shop", "sends": [{"to": "shop", "standby": NAME, "max_hops": 1}]}`, ""),
    (`{"name": "shop", "declines": [NAME]}`, ""),
    (shop, `{"name": NAME, "origin": "shop"}`),
    (shop, `{"name": "A", "origin": NAME}`),
  )
  expect complaint(
    services.replace("NAME", json.quote(name)),
    orders.replace("NAME", json.quote(name)),
  ) == "the name \"{name}\" can't begin with a space"
}

test "of two mistakes with names, an unprintable one is named first, and then a service's own" {
  expect complaint(`{"name": " a"}, {"name": ""}`)
    == `"services[1].name": must be one line of printable text`
  expect complaint(`{"name": "a", "sends": [{"to": " b"}]}, {"name": "c (down)"}`)
    == `the service name "c (down)" can't contain "(down)"`
  expect complaint(`{"name": " (down)"}`) == `the name " (down)" can't begin with a space`
  expect complaint(`{"name": "a", "sends": [{"to": "b (down)"}, {"to": " c"}]}`)
    == "no service is named b (down)"
}

test "a name that only looks like a refused one is accepted" {
  name = each("\u{ad}shop", "\u{2800}shop", "shop (d\u{43e}wn)")
  expect complaint(shop.replace("shop", name), order.replace("shop", name)) == "none"
}
