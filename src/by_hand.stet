// The essential events that the desk has settled with customers directly, and that are never sent.
import json { Json }
import ./customers { Customer }
import ./history { Shipment }
import ./plan { is_in_history }
import ./unseen { Unseen }

// The events' ids, by customer and then by shipment. People edit this as it's saved, to take one
// back.
pub data ByHand { customers: Map<Text, Map<Text, Set<Text>>> }

pub ByHand is Json { is_saved = true }

pub fn ByHand.saved_form(self) -> Text { json.pretty(json.encode(self)) + "\n" }

pub fn ByHand.of(self, shipment: Shipment) -> Set<Text> {
  by_shipment = @customers.get(shipment.customer) else return Set()
  by_shipment.get(shipment.id) else Set()
}

pub fn ByHand.plus(self, given: [Shipment]) -> ByHand {
  // Nothing is lost, all that's given is added, and nothing else is.
  claim every shipment: Shipment {
    every id: Text {
      result.of(shipment).has(id) == (@of(shipment).has(id) or is_given(given, shipment, id))
    }
  }

  var settled = self
  for index, entry in given {
    invariant every shipment: Shipment {
      every id: Text {
        settled.of(shipment).has(id)
          == (@of(shipment).has(id) or is_given(given[..index], shipment, id))
      }
    }

    settled.add(entry)
  }

  settled
}

spec fn is_given(given: [Shipment], shipment: Shipment, id: Str) -> Bool {
  any entry in given { is_same(entry, shipment) and is_in_history(entry.events, id) }
}

spec fn is_same(a: Shipment, b: Shipment) -> Bool { a.id == b.id and a.customer == b.customer }

fn ByHand.add(edit self, entry: Shipment) {
  claim every shipment: Shipment {
    every id: Text {
      @of(shipment).has(id)
        == ((old self).of(shipment).has(id)
          or (is_same(entry, shipment) and is_in_history(entry.events, id)))
    }
  }

  if entry.events.is_empty() { return }
  edit ids = @customers.get_or_insert(entry.customer, Map()).get_or_insert(entry.id, Set())
  for event in entry.events { ids.add(event.id) }
}

// ## What the desk gives

pub type Mistake =
  | unknown_shipment(shipment: Text, customer: Text)
  | not_essential(shipment: Text, event: Text)
  | yet_to_show(shipment: Text, event: Text)

Mistake is Shown {
  fn text(self) -> LogLine {
    match self {
      :unknown_shipment(shipment, customer) =>
        "the histories have no shipment {shipment} for {customer}"
      :not_essential(shipment, event) => "shipment {shipment} has no essential event {event}"
      :yet_to_show(shipment, event) => "event {event} of shipment {shipment} can't be settled by hand, since it was accepted and has yet to show"
    }
  }
}

// Fails unless each event that's given is an essential one of `shipments`.
pub fn check_essential(given: [Shipment], customers: Map<Text, Customer>, shipments: [Shipment]) {
  claim if succeeds {
    every entry in given {
      every event in entry.events {
        any shipment in shipments {
          is_same(entry, shipment) and is_essential_in(customers, shipment, event.id)
        }
      }
    }
  }

  if given.is_empty() { return }
  essential = essential_by_shipment(customers, shipments)
  for entry in given {
    for event in entry.events {
      ids = essential.get((entry.customer, entry.id))
        else fail Mistake.unknown_shipment(entry.id, entry.customer)
      if not ids.has(event.id) { fail Mistake.not_essential(entry.id, event.id) }
    }
  }
}

spec fn is_essential_in(customers: Map<Text, Customer>, shipment: Shipment, id: Str) -> Bool {
  customers.get(shipment.customer) is some(customer)
    and any event in shipment.events { event.id == id and customer.rules.essential.has(event.kind) }
}

// Returns the ids of the essential events, by customer and shipment.
fn essential_by_shipment(
  customers: Map<Text, Customer>,
  shipments: [Shipment],
) -> Map<(Text, Text), Set<Text>> {
  claim every key, ids in result {
    any shipment in shipments {
      shipment.customer == key.0
        and shipment.id == key.1
        and every id in ids { is_essential_in(customers, shipment, id) }
    }
  }

  var essential = Map<(Text, Text), Set<Text>>()
  for shipment in shipments {
    essential[(shipment.customer, shipment.id)] = essential_ids(customers, shipment)
  }

  essential
}

fn essential_ids(customers: Map<Text, Customer>, shipment: Shipment) -> Set<Text> {
  claim every id in result { is_essential_in(customers, shipment, id) }

  customer = customers[shipment.customer]
  var ids = Set<Text>()
  for event in shipment.events {
    if customer.rules.is_essential(event) { ids.add(event.id) }
  }

  ids
}

// A customer that has accepted an event would have it twice, if it were settled by hand as well.
pub fn check_none_unseen(given: [Shipment], unseen: Unseen) {
  claim succeeds == every entry in given {
    every event in entry.events { not unseen.of(entry).has(event.id) }
  }

  for entry in given {
    accepted = unseen.of(entry)
    for event in entry.events {
      if accepted.has(event.id) { fail Mistake.yet_to_show(entry.id, event.id) }
    }
  }
}
