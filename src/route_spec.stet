// What an acceptable route is, and why the search finds a shortest one.
part of route

// What a system accepts, in the words of README.md. This and `is_acceptable` read only the fields
// of `Rules`, and call none of the search's helpers, so that a slip in one of those breaks a proof.
spec fn is_allowed(rules: Rules, status: Status, event: Event) -> Bool {
  match (status, event.status) {
    (none, none) => false
    (none, some(first)) => rules.first.has(first)
    (some(_), none) => true
    (some(current), some(next)) => rules.changes.has(current) and rules.changes[current].has(next)
  }
}

// Walks through the history from `at`. Each event is either the route's next, and the system
// accepts it, or it's left out, and isn't essential. But one that was settled by hand is always
// left out. An internal one is never in the route, so if it's essential and wasn't settled, no
// route is acceptable. At the end the record has the status `goal`.
pub spec fn is_acceptable(
  rules: Rules,
  by_hand: Set<Text>,
  events: [Event],
  at: Int,
  status: Status,
  goal: Status,
  route: [Size],
) -> Bool {
  decreases events.size - at

  if not (0 <= at < events.size) { return route.size == 0 and status == goal }
  if route.size > 0 and route[0] == at {
    not by_hand.has(events[at].id)
      and not events[at].is_internal
      and is_allowed(rules, status, events[at])
      and is_acceptable(
        rules,
        by_hand,
        events,
        at + 1,
        events[at].status else status,
        goal,
        route[1..],
      )
  } else {
    (by_hand.has(events[at].id) or not rules.essential.has(events[at].kind))
      and is_acceptable(rules, by_hand, events, at + 1, status, goal, route)
  }
}

// What the table of costs holds.
spec fn fewest(
  rules: Rules,
  by_hand: Set<Text>,
  events: [Event],
  at: Int,
  status: Status,
  goal: Status,
) -> Int? {
  decreases events.size - at
  claim if result is some(cost) { 0 <= cost and (at < 0 or cost <= max(events.size - at, 0)) }

  if not (0 <= at < events.size) {
    return if status == goal { 0 } else { none }
  }

  skipping = if rules.is_required(by_hand, events[at]) {
    none
  } else {
    fewest(rules, by_hand, events, at + 1, status, goal)
  }

  is_withheld = events[at].is_internal or by_hand.has(events[at].id)
  if is_withheld or not rules.accepts(status, events[at]) { return skipping }
  rest = fewest(rules, by_hand, events, at + 1, status_after(status, events[at]), goal)
    else return skipping
  if skipping is some(cost) and cost <= rest + 1 { cost } else { rest + 1 }
}

// The route that's read from that table.
spec fn cheapest(
  rules: Rules,
  by_hand: Set<Text>,
  events: [Event],
  at: Int,
  status: Status,
  goal: Status,
) -> [Size] {
  decreases events.size - at

  if not (0 <= at < events.size) { return [] }
  is_as_cheap = fewest(rules, by_hand, events, at + 1, status, goal)
    == fewest(rules, by_hand, events, at, status, goal)
  if is_as_cheap and not rules.is_required(by_hand, events[at]) {
    return cheapest(rules, by_hand, events, at + 1, status, goal)
  }

  [Size(at)] + cheapest(rules, by_hand, events, at + 1, status_after(status, events[at]), goal)
}

proof fn cheapest_is_acceptable(
  rules: Rules,
  by_hand: Set<Text>,
  events: [Event],
  at: Int,
  status: Status,
  goal: Status,
) {
  require 0 <= at <= events.size
  decreases events.size - at
  claim if fewest(rules, by_hand, events, at, status, goal) is some(cost) {
    route = cheapest(rules, by_hand, events, at, status, goal)
    route.size == cost
      and is_acceptable(rules, by_hand, events, at, status, goal, route)
      and (route.size == 0 or route[0] >= at)
  }

  if at < events.size {
    cheapest_is_acceptable(rules, by_hand, events, at + 1, status, goal)
    cheapest_is_acceptable(rules, by_hand, events, at + 1, status_after(status, events[at]), goal)
  }
}

proof fn none_is_shorter(
  rules: Rules,
  by_hand: Set<Text>,
  events: [Event],
  at: Int,
  status: Status,
  goal: Status,
  route: [Size],
) {
  require 0 <= at <= events.size
  decreases events.size - at
  claim if is_acceptable(rules, by_hand, events, at, status, goal, route) {
    fewest(rules, by_hand, events, at, status, goal) is some(cost) and cost <= route.size
  }

  if at < events.size {
    if route.size > 0 and route[0] == at {
      none_is_shorter(
        rules,
        by_hand,
        events,
        at + 1,
        status_after(status, events[at]),
        goal,
        route[1..],
      )
    } else {
      none_is_shorter(rules, by_hand, events, at + 1, status, goal, route)
    }
  }
}

// An acceptable route does no harm: it has only real events, each once and in their original order,
// and it has every essential one, but none that was settled by hand, and no internal one. It's only
// empty if the status is already right.
pub proof fn keeps_history(
  rules: Rules,
  by_hand: Set<Text>,
  events: [Event],
  at: Int,
  status: Status,
  goal: Status,
  route: [Size],
) {
  require 0 <= at <= events.size, is_acceptable(rules, by_hand, events, at, status, goal, route)
  decreases events.size - at
  claim if route.size == 0 { status == goal }
  claim every position in route { at <= position < events.size }
  claim every i in 0..route.size {
    every j in 0..i { route[j] < route[i] }
  }

  claim every position in at..events.size {
    if rules.essential.has(events[position].kind) {
      route.has(position) or by_hand.has(events[position].id)
    }
  }

  claim every position in route { not by_hand.has(events[position].id) }
  claim every position in route { not events[position].is_internal }

  if at < events.size {
    if route.size > 0 and route[0] == at {
      keeps_history(rules, by_hand, events, at + 1, events[at].status else status, goal, route[1..])
    } else {
      keeps_history(rules, by_hand, events, at + 1, status, goal, route)
    }
  }
}

// A record that has the right status, and no essential event to come, can do without any.
pub proof fn needs_nothing(
  rules: Rules,
  by_hand: Set<Text>,
  events: [Event],
  at: Int,
  status: Status,
) {
  require 0 <= at <= events.size
  decreases events.size - at
  claim if every position in at..events.size {
    by_hand.has(events[position].id) or not rules.essential.has(events[position].kind)
  } {
    is_acceptable(rules, by_hand, events, at, status, status, [])
  }

  if at < events.size { needs_nothing(rules, by_hand, events, at + 1, status) }
}

// Whether `costs` is the table's row for the position `at`.
spec fn are_costs(
  rules: Rules,
  by_hand: Set<Text>,
  events: [Event],
  at: Int,
  statuses: [Status],
  goal: Status,
  costs: [Size?],
) -> Bool {
  costs.size == statuses.size and every i in 0..statuses.size {
    costs[i] == fewest(rules, by_hand, events, at, statuses[i], goal)
  }
}

spec fn lists_all(statuses: [Status], events: [Event]) -> Bool {
  every event in events { event.status is none or statuses.has(event.status) }
}
