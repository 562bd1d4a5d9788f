// What one customer's system accepts, and what it can't do without.
import json { Json }
import ./history { Event }

// A record's status, which is none while the system has no record of the shipment.
pub type Status = Text?

pub data Rules {
  first: Set<Text>,               // the statuses that a new record may start with
  changes: Map<Text, Set<Text>>,  // the statuses that may follow each one
  essential: Set<Text>,           // the kinds of event that are never skipped
}

pub Rules is Json

pub fn Rules.is_essential(self, event: Event) -> Bool { @essential.has(event.kind) }

// Whether a record can't agree without the event. `by_hand` has the ids of the shipment's events
// that the desk has settled with the customer directly.
pub fn Rules.is_required(self, by_hand: Set<Text>, event: Event) -> Bool {
  @is_essential(event) and not by_hand.has(event.id)
}

// Whether the kind is essential either as it's spelled, or with no choice of capitals.
pub spec fn Rules.is_unmistakable(self, kind: Str) -> Bool {
  @essential.has(kind) or every other in @essential { not other.equals_no_case_ascii(kind) }
}

// If the kind isn't essential, returns one that is, and differs only in the case of A to Z.
pub fn Rules.essential_look_alike(self, kind: Str) -> Text? {
  if @essential.has(kind) { return none }
  for other in @essential {
    if other.equals_no_case_ascii(kind) { return other }
  }

  none
}

// An event with no status changes none, so it only needs a record to be added to.
pub fn Rules.accepts(self, status: Status, event: Event) -> Bool {
  next = event.status else return status is not none
  current = status else return @first.has(next)
  @changes.get(current) is some(allowed) and allowed.has(next)
}

pub fn status_after(status: Status, event: Event) -> Status {
  if event.status is some(next) { next } else { status }
}

// Returns the status that the shipment really has now.
pub fn true_status(events: [Event]) -> Status {
  claim (result is none) == every event in events { event.status is none }
  claim every at, event in events {
    is_last = event.status is not none
      and every later in at + 1..events.size { events[later].status is none }
    if is_last { result == event.status }
  }

  try events.last_where(event => event.status is not none)?.status
}
