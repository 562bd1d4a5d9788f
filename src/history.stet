// What really happened to each shipment, as the support desk supplies it.
import json { Json }
import web

// Names are printed in the report, so none may break a line there.
pub type Name = Text where is_name(it), "can't be empty or have control characters"

fn is_name(text: Str) -> Bool {
  not text.is_empty() and not text.char_list().any(char => char < ' ' or char.is_unsafe_to_print())
}

// An event with no `status`, such as a charge, leaves the shipment's status as it was. `details` is
// passed on to the customer unread. An internal event is for the carrier's eyes only.
pub data Event {
  id: Name,
  kind: Name,
  status: Name? = none,
  details: json.RawJson? = none,
  is_internal: Bool = false,
}

// Customers' systems don't know the field "internal", so it's only written if it's true.
pub Event is Json {
  is_internal as "internal"
  omits_defaults = true
}

// `events` is in the order that they happened.
pub data Shipment { id: Name, customer: Name, events: List<Event> }
pub Shipment is Json

// Returns where the events with these ids are in the history, in its order.
pub fn Shipment.positions_of(self, ids: Set<Text>) -> List<Size> {
  claim every at in result { at < @events.size }
  claim every at, event in @events { result.has(at) == ids.has(event.id) }

  var positions = List<Size>()
  for at, event in @events {
    if ids.has(event.id) { positions.push(at) }
  }

  positions
}

pub type Mistake =
  | repeated_shipment(Text)
  | repeated_event(shipment: Text, event: Text)
  | unusable_id(Text)

Mistake is Shown {
  fn text(self) -> LogLine {
    match self {
      :repeated_shipment(id) => "shipment {id} is listed twice"
      :repeated_event(shipment, event) => "shipment {shipment} has two events with the id {event}"
      :unusable_id(id) => "the shipment id {id} can't be part of an address"
    }
  }
}

// Reads a JSON list of shipments. Unknown fields are refused, since a misspelled "status" would
// otherwise change what's taken to be true.
pub fn parse(source: [u8]) -> List<Shipment> {
  // No shipment is listed twice, and none has two events with one id.
  claim if succeeds {
    are_distinct(result.map(shipment => shipment.id))
      and every shipment in result { are_distinct(shipment.events.map(event => event.id)) }
  }

  shipments = json.decode_strict<List<Shipment>>(source)

  // Two entries for one shipment would be repaired at once, and each would send its charges.
  if first_repeat(shipments.map(shipment => shipment.id)) is some(id) {
    fail Mistake.repeated_shipment(id)
  }

  for shipment in shipments {
    if web.path_safe(shipment.id) != shipment.id { fail Mistake.unusable_id(shipment.id) }
    if first_repeat(shipment.events.map(event => event.id)) is some(id) {
      fail Mistake.repeated_event(shipment.id, id)
    }
  }

  shipments
}

spec fn are_distinct(names: [Name]) -> Bool {
  every i in 0..names.size {
    every j in 0..i { names[j] != names[i] }
  }
}

fn first_repeat(names: [Name]) -> Name? {
  claim (result is none) == are_distinct(names)

  var seen = Set<Text>()
  for name in names {
    if not seen.add(name) { return name }
  }

  none
}
