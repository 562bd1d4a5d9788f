// The terms in the claims about a plan. They don't call the helpers that choose one, so that a slip
// in one of those breaks a proof.
part of plan

// Whether the record has every essential event before the position `end`, apart from those that
// were settled by hand.
pub spec fn has_essentials(
  rules: Rules,
  by_hand: Set<Text>,
  events: [Event],
  record: Record,
  end: Int,
) -> Bool {
  every at, event in events {
    if at < end and rules.essential.has(event.kind) {
      record.events.has(event.id) or by_hand.has(event.id)
    }
  }
}

pub spec fn is_in_history(events: [Event], id: Str) -> Bool {
  any event in events { event.id == id }
}

pub spec fn agrees(rules: Rules, by_hand: Set<Text>, events: [Event], record: Record) -> Bool {
  record.status == true_status(events)
    and has_essentials(rules, by_hand, events, record, events.size)
}

// Whether sending these events would make the record agree, with none of them out of order.
pub spec fn is_path(
  rules: Rules,
  by_hand: Set<Text>,
  events: [Event],
  record: Record,
  positions: [Size],
) -> Bool {
  start = progress(events, record)
  has_essentials(rules, by_hand, events, record, start)
    and route.is_acceptable(
      rules,
      by_hand,
      events,
      start,
      record.status,
      true_status(events),
      positions,
    )
}

// Whether these are all events after the record's latest, and none is settled by hand or internal.
pub spec fn are_sendable(
  by_hand: Set<Text>,
  events: [Event],
  record: Record,
  positions: [Size],
) -> Bool {
  every at in positions {
    progress(events, record) <= at < events.size
      and not by_hand.has(events[at].id)
      and not events[at].is_internal
  }
}

pub spec fn is_shortest_path(
  rules: Rules,
  by_hand: Set<Text>,
  events: [Event],
  record: Record,
  positions: [Size],
) -> Bool {
  is_path(rules, by_hand, events, record, positions) and every other: [Size] {
    if is_path(rules, by_hand, events, record, other) { positions.size <= other.size }
  }
}

// Whether the event at this position is essential, and neither in the record nor settled by hand.
spec fn is_lacking(
  rules: Rules,
  by_hand: Set<Text>,
  events: [Event],
  record: Record,
  at: Int,
) -> Bool {
  0 <= at < events.size
    and rules.essential.has(events[at].kind)
    and not record.events.has(events[at].id)
    and not by_hand.has(events[at].id)
}

// Whether the record lacks the essential event at this position, and could never be sent it,
// whatever changes were allowed.
spec fn is_unsendable(
  rules: Rules,
  by_hand: Set<Text>,
  events: [Event],
  record: Record,
  at: Int,
) -> Bool {
  is_lacking(rules, by_hand, events, record, at)
    and (events[at].is_internal
      or (record.status is none and every earlier in 0..=at { events[earlier].status is none }))
}

// Whether this is a true reason to send the record nothing.
pub spec fn is_obstacle(
  rules: Rules,
  by_hand: Set<Text>,
  events: [Event],
  record: Record,
  obstacle: Obstacle,
) -> Bool {
  match obstacle {
    :unknown_event(id) => record.events.has(id) and not is_in_history(events, id)
    :missed_essential(id) => not record.events.has(id) and any at in 0..progress(events, record) {
      events[at].id == id and rules.essential.has(events[at].kind) and not by_hand.has(id)
    }
    :internal_essential(id) | :before_any_status(id) => has_no_path(rules, by_hand, events, record)
      and any at in 0..events.size {
        events[at].id == id
          and events[at].is_internal == (obstacle is :internal_essential(_))
          and is_unsendable(rules, by_hand, events, record, at)
          and every earlier in 0..at { not is_unsendable(rules, by_hand, events, record, earlier) }
      }
    :no_route => has_no_path(rules, by_hand, events, record)
      and every at in 0..events.size { not is_unsendable(rules, by_hand, events, record, at) }
  }
}

spec fn has_no_path(rules: Rules, by_hand: Set<Text>, events: [Event], record: Record) -> Bool {
  every positions: [Size] { not is_path(rules, by_hand, events, record, positions) }
}

// Whether the event at this position is the desk's to settle, in the words of README.md.
pub spec fn is_missed(
  rules: Rules,
  by_hand: Set<Text>,
  events: [Event],
  record: Record,
  obstacle: Obstacle,
  at: Int,
) -> Bool {
  is_lacking(rules, by_hand, events, record, at) and match obstacle {
    :unknown_event(_) => false
    :missed_essential(_) => any later in at + 1..events.size { record.events.has(events[later].id) }
    :internal_essential(_) | :before_any_status(_) =>
      is_unsendable(rules, by_hand, events, record, at)
    :no_route => true
  }
}

// Whether these accepted events are all in the record, apart from ones that it has got past and can
// do without.
pub spec fn accounts_for(
  rules: Rules,
  events: [Event],
  record: Record,
  accepted: Set<Text>,
) -> Bool {
  (every id in accepted { record.events.has(id) or is_in_history(events, id) })
    and every at, event in events {
      if accepted.has(event.id) and not record.events.has(event.id) {
        at < progress(events, record) and not rules.essential.has(event.kind)
      }
    }
}
