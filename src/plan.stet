// Compares what a customer's system believes with what really happened, and decides what to send.
import ./history { Event }
import ./route
import ./rules { Rules, Status, true_status }

// What a system believes about one shipment. `events` has the id of each event that it accepted.
pub data Record { status: Status = none, events: Set<Text> = Set() }

// Why a record has no acceptable path. The first two cases hold an event's id.
pub type Obstacle =
  | unknown_event(Text)     // the record has an event that the history doesn't
  | missed_essential(Text)  // the record lacks an essential event, and already has a later one
  | no_route

// `send` holds positions in the history, and is never empty.
pub type Plan = agrees | send(List<Size>) | blocked(Obstacle)

pub fn choose(rules: Rules, events: [Event], record: Record) -> Plan {
  // The record may be newer than the history, and sending anything could then set it back.
  if unknown_event(events, record) is some(id) { return :blocked(:unknown_event(id)) }

  start = progress(events, record)
  for event in events[..start] {
    if rules.is_essential(event) and not record.events.has(event.id) {
      return :blocked(:missed_essential(event.id))
    }
  }

  positions = route.shortest(rules, events, start, record.status, true_status(events))
    else return :blocked(:no_route)
  if positions.is_empty() { :agrees } else { :send(positions) }
}

// Returns the position after the latest event that the record has. Nothing before that position can
// be sent in its original order any more.
pub fn progress(events: [Event], record: Record) -> Size {
  latest = events.find_last_where(event => record.events.has(event.id)) else return 0
  latest + 1
}

fn unknown_event(events: [Event], record: Record) -> Text? {
  var known = Set<Text>()
  for event in events { known.add(event.id) }
  for id in record.events {
    if not known.has(id) { return id }
  }

  none
}
