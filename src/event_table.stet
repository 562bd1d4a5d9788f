// Some of each shipment's events, as the state folder keeps them.
import json { Json }
import ./history { Shipment }
import ./plan { is_in_history }

// The events' ids, by customer and then by shipment. `Kind` only says what they have in common, so
// that one table can't be passed for another. People edit this as it's saved, to take an event out.
pub data EventTable<Kind> { customers: Map<Text, Map<Text, Set<Text>>> }

pub EventTable<Kind> is Json { is_saved = true }

pub fn EventTable.saved_form(self) -> Text { json.pretty(json.encode(self)) + "\n" }

pub fn EventTable.of(self, shipment: Shipment) -> Set<Text> {
  by_shipment = @customers.get(shipment.customer) else return Set()
  by_shipment.get(shipment.id) else Set()
}

pub fn EventTable.set(edit self, shipment: Shipment, ids: Set<Text>) {
  claim @of(shipment) == ids
  claim every other: Shipment {
    is_same(other, shipment) or @of(other) == (old self).of(other)
  }

  if not ids.is_empty() {
    @customers.get_or_insert(shipment.customer, Map()).put(shipment.id, ids)
  } else if edit @customers.get(shipment.customer) is some(by_shipment) {
    _ = by_shipment.swap_remove(shipment.id)
  }
}

pub fn EventTable.plus(self, given: [Shipment]) -> EventTable<Kind> {
  // Nothing is lost, all that's given is added, and nothing else is.
  claim every shipment: Shipment {
    every id: Text {
      result.of(shipment).has(id) == (@of(shipment).has(id) or is_given(given, shipment, id))
    }
  }

  var joined = self
  for index, entry in given {
    invariant every shipment: Shipment {
      every id: Text {
        joined.of(shipment).has(id)
          == (@of(shipment).has(id) or is_given(given[..index], shipment, id))
      }
    }

    joined.add(entry)
  }

  joined
}

fn EventTable.add(edit self, entry: Shipment) {
  claim every shipment: Shipment {
    every id: Text {
      @of(shipment).has(id)
        == ((old self).of(shipment).has(id)
          or (is_same(entry, shipment) and is_in_history(entry.events, id)))
    }
  }

  if entry.events.is_empty() { return }
  edit ids = @customers.get_or_insert(entry.customer, Map()).get_or_insert(entry.id, Set())
  for event in entry.events { ids.add(event.id) }
}

spec fn is_given(given: [Shipment], shipment: Shipment, id: Str) -> Bool {
  any entry in given { is_same(entry, shipment) and is_in_history(entry.events, id) }
}

pub spec fn is_same(a: Shipment, b: Shipment) -> Bool { a.id == b.id and a.customer == b.customer }
