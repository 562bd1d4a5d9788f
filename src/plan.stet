// Compares what a customer's system believes with what really happened, and decides what to send.
// `by_hand` has the ids of the events that the desk has settled with the customer directly.
part plan_spec

import ./history { Event }
import ./route
import ./rules { Rules, Status, true_status }

// What a system believes about one shipment. `events` has the id of each event that it accepted.
pub data Record { status: Status = none, events: Set<Text> = Set() }

// Whether the record lacks the event, and can't agree without it.
fn Record.needs(self, rules: Rules, by_hand: Set<Text>, event: Event) -> Bool {
  rules.is_required(by_hand, event) and not @events.has(event.id)
}

// Why a record has no acceptable path. Each Text is an event's id, and the middle three name an
// essential event that the record lacks.
pub type Obstacle =
  | unknown_event(Text)       // the record has an event that the history doesn't
  | missed_essential(Text)    // the record already has a later one
  | internal_essential(Text)  // it's internal
  | before_any_status(Text)   // there's no record, and it comes before any event that makes one
  | no_route                  // the allowed changes don't lead to the true status

// `send` holds positions in the history, and is never empty.
pub type Plan = agrees | send(List<Size>) | blocked(Obstacle)

pub fn choose(rules: Rules, by_hand: Set<Text>, events: [Event], record: Record) -> Plan {
  claim if result is :agrees { agrees(rules, by_hand, events, record) }
  claim if result is :send(chosen) {
    chosen.size > 0 and is_path(rules, by_hand, events, record, chosen)
  }

  claim if result is :send(chosen) { are_sendable(by_hand, events, record, chosen) }
  claim if result is :blocked(obstacle) { is_obstacle(rules, by_hand, events, record, obstacle) }

  // A record that agrees is sent nothing, and nor is one that knows more than the history.
  claim if result is :send(_) { not agrees(rules, by_hand, events, record) }
  claim (result is :blocked(:unknown_event(_)))
    == any id in record.events { not is_in_history(events, id) }

  // No path is shorter, and none is overlooked.
  claim every other: [Size] {
    if is_path(rules, by_hand, events, record, other) {
      match result {
        :agrees => true
        :send(chosen) => chosen.size <= other.size
        :blocked(obstacle) =>
          obstacle is :unknown_event(id) and record.events.has(id) and not is_in_history(events, id)
      }
    }
  }

  // The record may be newer than the history, and sending anything could then set it back.
  if unknown_event(events, record.events) is some(id) { return :blocked(:unknown_event(id)) }

  start = progress(events, record)
  for event in events[..start] {
    if record.needs(rules, by_hand, event) { return :blocked(:missed_essential(event.id)) }
  }

  positions = route.shortest(rules, by_hand, events, start, record.status, true_status(events))
    else return :blocked(why_no_route(rules, by_hand, events, record))
  proof route.keeps_history(
    rules,
    by_hand,
    events,
    start,
    record.status,
    true_status(events),
    positions,
  )
  proof route.needs_nothing(rules, by_hand, events, start, record.status)
  if positions.is_empty() { :agrees } else { :send(positions) }
}

fn why_no_route(rules: Rules, by_hand: Set<Text>, events: [Event], record: Record) -> Obstacle {
  at = unsendable(rules, by_hand, events, record).first() else return :no_route
  id = events[at].id
  if events[at].is_internal { :internal_essential(id) } else { :before_any_status(id) }
}

// Returns the positions of the essential events that this obstacle keeps from the record.
pub fn missed(
  rules: Rules,
  by_hand: Set<Text>,
  events: [Event],
  record: Record,
  obstacle: Obstacle,
) -> List<Size> {
  claim every at in result { is_missed(rules, by_hand, events, record, obstacle, at) }
  claim every at in 0..events.size {
    if is_missed(rules, by_hand, events, record, obstacle, at) { result.has(at) }
  }

  match obstacle {
    :unknown_event(_) => []  // The history may be out of date.
    :missed_essential(_) => lacking(rules, by_hand, events, record, end: progress(events, record))
    :internal_essential(_) | :before_any_status(_) => unsendable(rules, by_hand, events, record)
    :no_route => lacking(rules, by_hand, events, record, end: events.size)
  }
}

// Returns the positions before `end` of the events that the record needs.
fn lacking(
  rules: Rules,
  by_hand: Set<Text>,
  events: [Event],
  record: Record,
  end: Size,
) -> List<Size> {
  claim every at in result { at < end and is_lacking(rules, by_hand, events, record, at) }
  claim every at in 0..end {
    if is_lacking(rules, by_hand, events, record, at) { result.has(at) }
  }

  claim result.is_sorted()

  var positions = List<Size>()
  for at, event in events[..end] {
    if record.needs(rules, by_hand, event) { positions.push(at) }
  }

  positions
}

// Returns those that could never be sent: they're internal, or no record could exist to take them.
fn unsendable(rules: Rules, by_hand: Set<Text>, events: [Event], record: Record) -> List<Size> {
  claim every at in result { is_unsendable(rules, by_hand, events, record, at) }
  claim every at in 0..events.size {
    if is_unsendable(rules, by_hand, events, record, at) { result.has(at) and result[0] <= at }
  }

  first_status = events.find_where(event => event.status is not none) else events.size
  lacking(rules, by_hand, events, record, end: events.size)
    .filter(at => events[at].is_internal or (record.status is none and at < first_status))
}

// Returns the position after the latest event that the record has. Nothing before that position can
// be sent in its original order any more.
pub fn progress(events: [Event], record: Record) -> Size {
  claim result <= events.size and (result == 0 or record.events.has(events[result - 1].id))
  claim every at in result..events.size { not record.events.has(events[at].id) }

  latest = events.find_last_where(event => record.events.has(event.id)) else return 0
  latest + 1
}

// Returns an accepted event that the record lacks, if a plan for the record might send it again,
// call it missed or go out of order with it. The earliest essential one comes first.
pub fn overdue(rules: Rules, events: [Event], record: Record, accepted: Set<Text>) -> Text? {
  claim if result is some(id) { accepted.has(id) and not record.events.has(id) }
  claim (result is none) == accounts_for(rules, events, record, accepted)

  unseen = accepted.difference(record.events)
  if unseen.is_empty() { return none }

  for event in events {
    if unseen.has(event.id) and rules.is_essential(event) { return event.id }
  }

  if events[progress(events, record)..].last_where(event => unseen.has(event.id)) is some(latest) {
    return latest.id
  }

  // An event that the history doesn't have could be later than any that it has.
  unknown_event(events, unseen)
}

fn unknown_event(events: [Event], ids: Set<Text>) -> Text? {
  claim if result is some(id) { ids.has(id) and not is_in_history(events, id) }
  claim if result is none {
    every id in ids { is_in_history(events, id) }
  }

  var known = Set<Text>()
  for event in events { known.add(event.id) }
  for id in ids {
    if not known.has(id) { return id }
  }

  none
}
