// The essential events that the desk has settled with customers directly, and that are never sent.
import json { Json }
import ./customers { Customer }
import ./history { Shipment }
import ./unseen { Unseen }

// The events' ids, by customer and then by shipment. People edit this as it's saved, to take one
// back.
pub data ByHand { customers: Map<Text, Map<Text, Set<Text>>> }

pub ByHand is Json { is_saved = true }

pub fn ByHand.of(self, shipment: Shipment) -> Set<Text> {
  by_shipment = @customers.get(shipment.customer) else return Set()
  by_shipment.get(shipment.id) else Set()
}

pub fn ByHand.plus(self, given: [Shipment]) -> ByHand {
  var settled = self
  for entry in given {
    for event in entry.events { settled.add(entry, event.id) }
  }

  settled
}

fn ByHand.add(edit self, shipment: Shipment, id: Str) {
  @customers.get_or_insert(shipment.customer, Map()).get_or_insert(shipment.id, Set()).add(id)
}

// ## What the desk gives

pub type Mistake =
  | unknown_shipment(shipment: Text, customer: Text)
  | not_essential(shipment: Text, event: Text)
  | yet_to_show(shipment: Text, event: Text)

Mistake is Shown {
  fn text(self) -> LogLine {
    match self {
      :unknown_shipment(shipment, customer) =>
        "the histories have no shipment {shipment} for {customer}"
      :not_essential(shipment, event) => "shipment {shipment} has no essential event {event}"
      :yet_to_show(shipment, event) => "event {event} of shipment {shipment} can't be settled by hand, since it was accepted and has yet to show"
    }
  }
}

// Reads a list in the form of the histories, whose events have to be essential ones of `shipments`.
// Unlike the histories, it may repeat itself.
pub fn parse(
  source: [u8],
  customers: Map<Text, Customer>,
  shipments: [Shipment],
) -> List<Shipment> {
  given = json.decode_strict<List<Shipment>>(source)

  var essential = Map<(Text, Text), Set<Text>>()
  for shipment in shipments {
    essential[(shipment.customer, shipment.id)] =
      essential_ids(customers[shipment.customer], shipment)
  }

  for entry in given {
    for event in entry.events {
      ids = essential.get((entry.customer, entry.id))
        else fail Mistake.unknown_shipment(entry.id, entry.customer)
      if not ids.has(event.id) { fail Mistake.not_essential(entry.id, event.id) }
    }
  }

  given
}

fn essential_ids(customer: Customer, shipment: Shipment) -> Set<Text> {
  var ids = Set<Text>()
  for event in shipment.events {
    if customer.rules.is_essential(event) { ids.add(event.id) }
  }

  ids
}

// A customer that has accepted an event would have it twice, if it were settled by hand as well.
pub fn check_none_unseen(given: [Shipment], unseen: Unseen) {
  for entry in given {
    accepted = unseen.of(entry)
    for event in entry.events {
      if accepted.has(event.id) { fail Mistake.yet_to_show(entry.id, event.id) }
    }
  }
}
