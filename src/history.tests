import json

fn one_shipment(id: Str, events: Str) -> Text {
  `[{"id": ` + json.quote(id) + `, "customer": "acme", "events": [` + events + "]}]"
}

test "an event's details are passed on with no number rounded" {
  event = `{"id":"e1","kind":"charge","details":{"amount":12.50,"ref":12345678901234567890}}`
  expect json.encode(parse(one_shipment("S1", event))[0].events[0]) == event
}

test "a shipment can't be listed twice, even for different customers" {
  source = `[{"id":"S1","customer":"a","events":[]}, {"id":"S1","customer":"b","events":[]}]`
  expect parse(source) fails Mistake.repeated_shipment("S1")
}

test "two events of a shipment can't share an id" {
  events = `{"id":"e1","kind":"scan"}, {"id":"e2","kind":"scan"}, {"id":"e1","kind":"charge"}`
  expect parse(one_shipment("S1", events)) fails Mistake.repeated_event("S1", "e1")
}

test "a shipment's id can't lead to another address" {
  id = each("..", ".", "a/b", "%2e%2e")
  expect parse(one_shipment(id, "")) fails Mistake.unusable_id(_)
}

test "a name can't be empty or break a line" {
  expect parse(one_shipment(each("", "a\nb", "a\tb", "a\u{1b}[2J"), "")) fails json.Error { .. }
}

test "a misspelled field is refused" {
  event = `{"id":"e1","kind":"scan","stauts":"delivered"}`
  expect parse(one_shipment("S1", event)) fails json.Error { .. }
}

test "an event is only internal if it says so, and only then is the field written" {
  plain = `{"id":"e1","kind":"scan"}`
  marked = `{"id":"e1","kind":"scan","internal":true}`
  events = [plain, marked, marked.replace("true", "false")].map(
    source => copy parse(one_shipment("S1", source))[0].events[0]
  )
  expect events.map(event => event.is_internal) == [false, true, false]
  expect events.map(event => json.encode(event)) == [plain, marked, plain]
}

test "details that are empty or null are still passed on" {
  event = `{"id":"e1","kind":"scan","details":` + each("null", "false", "0", `""`, "[]", `{}`) + "}"
  expect json.encode(parse(one_shipment("S1", event))[0].events[0]) == event
}

test "internal is either true or false" {
  value = each("null", "0", "1", `"true"`, `"false"`, `""`, "[]", `{}`, `true,"internal":false`)
  event = `{"id":"e1","kind":"scan","internal":` + value + "}"
  expect parse(one_shipment("S1", event)) fails json.Error { path: "[0].events[0].internal", .. }
}
