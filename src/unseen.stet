// The events that systems have accepted, and that no repair has yet seen in their records.
import json { Json }
import ./history { Shipment }

// The events' ids, by customer and then by shipment. People edit this as it's saved, to forget one.
pub data Unseen { customers: Map<Text, Map<Text, Set<Text>>> }

pub Unseen is Json { is_saved = true }

pub fn Unseen.of(self, shipment: Shipment) -> Set<Text> {
  by_shipment = @customers.get(shipment.customer) else return Set()
  by_shipment.get(shipment.id) else Set()
}

pub fn Unseen.set(edit self, shipment: Shipment, ids: Set<Text>) {
  claim @of(shipment) == ids
  claim every other: Shipment {
    (other.id == shipment.id and other.customer == shipment.customer)
      or @of(other) == (old self).of(other)
  }

  if not ids.is_empty() {
    @customers.get_or_insert(shipment.customer, Map()).put(shipment.id, ids)
  } else if edit @customers.get(shipment.customer) is some(by_shipment) {
    _ = by_shipment.swap_remove(shipment.id)
  }
}
