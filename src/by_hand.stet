// The essential events that the desk has settled with customers directly, and that are never sent.
import ./customers { Customer }
import ./event_table { EventTable, is_same }
import ./history { Shipment }
import ./unseen { Unseen }

pub data Settled {}
pub type ByHand = EventTable<Settled>

// ## What the desk gives

pub type Mistake =
  | unknown_shipment(shipment: Text, customer: Text)
  | not_essential(shipment: Text, event: Text)
  | yet_to_show(shipment: Text, event: Text)

Mistake is Shown {
  fn text(self) -> LogLine {
    match self {
      :unknown_shipment(shipment, customer) =>
        "the histories have no shipment {shipment} for {customer}"
      :not_essential(shipment, event) => "shipment {shipment} has no essential event {event}"
      :yet_to_show(shipment, event) => "event {event} of shipment {shipment} can't be settled by hand, since it was accepted and has yet to show"
    }
  }
}

// Fails unless each event that's given is an essential one of `shipments`.
pub fn check_essential(given: [Shipment], customers: Map<Text, Customer>, shipments: [Shipment]) {
  claim if succeeds {
    every entry in given {
      every event in entry.events {
        any shipment in shipments {
          is_same(entry, shipment) and is_essential_in(customers, shipment, event.id)
        }
      }
    }
  }

  if given.is_empty() { return }
  essential = essential_by_shipment(customers, shipments)
  for entry in given {
    for event in entry.events {
      ids = essential.get((entry.customer, entry.id))
        else fail Mistake.unknown_shipment(entry.id, entry.customer)
      if not ids.has(event.id) { fail Mistake.not_essential(entry.id, event.id) }
    }
  }
}

spec fn is_essential_in(customers: Map<Text, Customer>, shipment: Shipment, id: Str) -> Bool {
  customers.get(shipment.customer) is some(customer)
    and any event in shipment.events { event.id == id and customer.rules.essential.has(event.kind) }
}

// Returns the ids of the essential events, by customer and shipment.
fn essential_by_shipment(
  customers: Map<Text, Customer>,
  shipments: [Shipment],
) -> Map<(Text, Text), Set<Text>> {
  claim every key, ids in result {
    any shipment in shipments {
      shipment.customer == key.0
        and shipment.id == key.1
        and every id in ids { is_essential_in(customers, shipment, id) }
    }
  }

  var essential = Map<(Text, Text), Set<Text>>()
  for shipment in shipments {
    essential[(shipment.customer, shipment.id)] = essential_ids(customers, shipment)
  }

  essential
}

fn essential_ids(customers: Map<Text, Customer>, shipment: Shipment) -> Set<Text> {
  claim every id in result { is_essential_in(customers, shipment, id) }

  customer = customers[shipment.customer]
  var ids = Set<Text>()
  for event in shipment.events {
    if customer.rules.is_essential(event) { ids.add(event.id) }
  }

  ids
}

// A customer that has accepted an event would have it twice, if it were settled by hand as well.
pub fn check_none_unseen(given: [Shipment], unseen: Unseen) {
  claim succeeds == every entry in given {
    every event in entry.events { not unseen.of(entry).has(event.id) }
  }

  for entry in given {
    accepted = unseen.of(entry)
    for event in entry.events {
      if accepted.has(event.id) { fail Mistake.yet_to_show(entry.id, event.id) }
    }
  }
}
