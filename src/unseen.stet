// The events that systems have accepted, and that no repair has yet seen in their records.
import ./event_table { EventTable }
import ./history { Shipment }
import ./repair { Outcome }

pub data Accepted {}
pub type Unseen = EventTable<Accepted>

// Returns what's still unseen once these shipments have had these outcomes.
pub fn unseen_after(earlier: Unseen, shipments: [Shipment], outcomes: [Outcome]) -> Unseen {
  require shipments.size == outcomes.size

  // Each of this run's shipments has what its repair left, and the others are as they were.
  claim every index, shipment in shipments {
    result.of(shipment) == outcomes[index].unseen
      or any later in index + 1..shipments.size { shipments[later].id == shipment.id }
  }

  claim every other: Shipment {
    result.of(other) == earlier.of(other) or any shipment in shipments {
      shipment.id == other.id and shipment.customer == other.customer
    }
  }

  var unseen = earlier
  for index, shipment in shipments { unseen.set(shipment, outcomes[index].unseen) }
  unseen
}
