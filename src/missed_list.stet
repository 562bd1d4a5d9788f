// The file that --missed asks for, which has the essential events that the customers never got.
import io
import json
import ./history { Shipment }
import ./repair { Outcome }

// Returns what the desk has to settle by hand, in the form of the histories.
pub fn of(shipments: [Shipment], outcomes: [Outcome]) -> List<Shipment> {
  require shipments.size == outcomes.size

  // It has each shipment that missed anything, with just those events.
  claim every entry in result {
    not entry.events.is_empty()
      and any index, shipment in shipments { is_entry_for(shipment, outcomes[index], entry) }
  }

  claim every index, shipment in shipments {
    outcomes[index].missed.is_empty()
      or any entry in result { is_entry_for(shipment, outcomes[index], entry) }
  }

  var missed = List<Shipment>()
  for index, shipment in shipments {
    events = outcomes[index].missed.map(at => shipment.events[at])
    if not events.is_empty() {
      missed.push(Shipment { id: shipment.id, customer: shipment.customer, events })
    }
  }

  missed
}

// An earlier list may be the desk's only note of what it has billed.
pub fn check_is_free(path: Path) {
  // If there's no telling, the save still replaces nothing, and says what's wrong.
  is_taken = io.exists(path) catch _ { return }
  if is_taken { fail io.error(path, :exists) }
}

// Writes the list, even after Ctrl-C.
pub fn save(path: Path, missed: List<Shipment>) {
  claim never uses files except [io.save_new]
  claim before io.save_new(saved, _, _) { saved == path }
  claim io.save_new called and fails == (io.save_new failed _)

  as_cleanup(() => io.save_new(path, json.pretty(json.encode(missed)) + "\n"))
}

spec fn is_entry_for(shipment: Shipment, outcome: Outcome, entry: Shipment) -> Bool {
  entry.id == shipment.id
    and entry.customer == shipment.customer
    and entry.events.size == outcome.missed.size
    and every i, at in outcome.missed {
      at < shipment.events.size and entry.events[i] == shipment.events[at]
    }
}
