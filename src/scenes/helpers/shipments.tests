// The customers and shipments that the scenes begin with.
import json
import server/scenarios { Peers }
import /src/fake_customers { FakeRecord, Lag, Systems }
import /src/history { Event, Shipment }
import /src/samples { rules_of }

with scenarios
with Peers = two_systems()

// acme insists on every step, and globex lets a shipment be delivered as soon as it's made.
pub fn two_systems() -> Systems {
  var systems = Systems {}
  systems.rules["acme"] = rules_of(">made made>moving moving>moving moving>out out>delivered")
  systems.rules["globex"] = rules_of(">made made>moving made>delivered moving>delivered")
  systems
}

pub const whole_trip = "made moving $ moving out delivered"

// Lets this many reads work, and fails the rest.
pub fn fail_reads(after: Size) { Peers.read_errors = List.filled_by(100, at => at >= after) }

pub const moment = Lag { listing: 50ms, status: 50ms }

// ## A shipment like the example's S1

pub const e3 = `{"id":"e3","kind":"charge"}`

// Adds a shipment like the example's S1, with no record, and gives acme the example's rules.
pub fn add_example(id: Str = "S1") {
  Peers.rules["acme"] = rules_of(
    ">created created>in_transit in_transit>in_transit in_transit>out_for_delivery out_for_delivery>delivered"
  )
  events: List<Event> = [
    Event { id: "e1", kind: "label", status: "created" },
    Event { id: "e2", kind: "scan", status: "in_transit" },
    Event { id: "e3", kind: "charge" },
    Event { id: "e4", kind: "scan", status: "in_transit" },
    Event { id: "e5", kind: "scan", status: "out_for_delivery" },
    Event { id: "e6", kind: "signature", status: "delivered" },
  ]

  Peers.shipments[id] = Shipment { id, customer: "acme", events }
}

pub fn set_in_transit(has: Str) {
  Peers.records["S1"] = FakeRecord { status: "in_transit", events: has.words().map(id => "{id}") }
}

// Makes just these events of S1 internal.
pub fn mark_internal(ids: Str) {
  for edit event in Peers.shipments["S1"].events { event.is_internal = ids.words().has(event.id) }
}

// ## A shipment with three charges

pub const c1 = `{"id":"c1","kind":"charge","details":{"cents":500}}`
pub const c2 = `{"id":"c2","kind":"charge","details":{"cents":250}}`
pub const c3 = `{"id":"c3","kind":"charge","details":{"cents":90}}`

// Adds S4, which has three charges. Its record is in transit, unless it has no events.
pub fn add_charged(has: Str = "e1 e2 e3") {
  add_example("S4")
  events: List<Event> = [
    Event { id: "e1", kind: "label", status: "created" },
    json.decode<Event>(c1),
    Event { id: "e2", kind: "scan", status: "in_transit" },
    json.decode<Event>(c2),
    Event { id: "e3", kind: "scan", status: "in_transit" },
    json.decode<Event>(c3),
    Event { id: "e4", kind: "scan", status: "out_for_delivery" },
    Event { id: "e5", kind: "signature", status: "delivered" },
  ]

  Peers.shipments["S4"].events = events
  if not has.is_empty() {
    Peers.records["S4"] = FakeRecord { status: "in_transit", events: has.words().map(id => "{id}") }
  }
}

// ## What their lines say

pub const all_five = "sent e1, e3, e4, e5, e6"
pub const e3_not_shown = "unfinished: the system accepted e3, but its record doesn't show it"

pub const no_route =
  "no acceptable path: the allowed changes don't lead from the record's status to the true one"

pub fn lacks(id: Str, reason: Str = "and already has a later one") -> Text {
  "no acceptable path: the record lacks essential event {id}, {reason}"
}
