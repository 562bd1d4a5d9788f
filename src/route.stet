// Finds the fewest events that take a record from one status to another.
//
// A route is a list of positions in a shipment's history. Always taking the farthest event that's
// accepted can lead to a dead end, so the search considers every status at every position.
part route_spec

import ./history { Event }
import ./rules { Rules, Status, status_after }

// For each of the statuses that a record can have, the fewest events that it still needs, or none
// if it can't reach the goal.
type Costs = List<Size?>

// Returns a shortest route through `events[start..]`, or none if the system would accept none. If
// there's a tie, it leaves out the earlier event, so that the customer gets the fresher news. No
// route has an internal event, or one whose id is in `by_hand`.
pub fn shortest(
  rules: Rules,
  by_hand: Set<Text>,
  events: [Event],
  start: Size,
  status: Status,
  goal: Status,
) -> List<Size>? {
  require start <= events.size
  claim if result is some(found) {
    is_acceptable(rules, by_hand, events, start, status, goal, found)
  }

  claim every other: [Size] {
    if is_acceptable(rules, by_hand, events, start, status, goal, other) {
      result is some(found) and found.size <= other.size
    }
  } by {
    none_is_shorter(rules, by_hand, events, start, status, goal, other)
  }

  statuses = possible_statuses(status, events)
  costs = cost_table(rules, by_hand, events, statuses, goal)

  proof cheapest_is_acceptable(rules, by_hand, events, start, status, goal)

  var route = List<Size>(), current = index_of(statuses, status)
  if costs[start][current] is none { return none }
  for at in start..events.size {
    invariant current < statuses.size
    invariant route + cheapest(rules, by_hand, events, at, statuses[current], goal)
      == cheapest(rules, by_hand, events, start, status, goal)

    can_skip =
      not rules.is_required(by_hand, events[at]) and costs[at + 1][current] == costs[at][current]
    if not can_skip {
      route.push(at)
      current = index_of(statuses, status_after(statuses[current], events[at]))
    }
  }

  route
}

fn possible_statuses(status: Status, events: [Event]) -> List<Status> {
  claim result.has(status) and lists_all(result, events)

  var statuses: List<Status> = [status]
  for event in events {
    if event.status is some(next) { statuses.push_unique(next) }
  }

  statuses
}

fn index_of(statuses: [Status], status: Status) -> Size {
  statuses.find(status) else panic("every status that a record can have is listed")
}

// Returns the costs at each position, and last of all the costs when no events are left.
fn cost_table(
  rules: Rules,
  by_hand: Set<Text>,
  events: [Event],
  statuses: [Status],
  goal: Status,
) -> List<Costs> {
  proved require lists_all(statuses, events)
  claim result.size == events.size + 1
  claim every at, row in result { are_costs(rules, by_hand, events, at, statuses, goal, row) }

  var costs = List.filled(events.size + 1, Costs())
  costs[events.size] = statuses.map(status => if status == goal { some(Size(0)) } else { none })
  for at in reverse 0..events.size {
    costs[at] = costs_at(rules, by_hand, events, at, statuses, proof_only(goal), costs[at + 1])
  }

  costs
}

// Works out the costs at one position from `later`, the costs at the next.
fn costs_at(
  rules: Rules,
  by_hand: Set<Text>,
  events: [Event],
  at: Size,
  statuses: [Status],
  goal: ProofOnly<Status>,
  later: [Size?],
) -> Costs {
  proved require at < events.size and lists_all(statuses, events)
  proved require are_costs(rules, by_hand, events, at + 1, statuses, goal, later)
  claim are_costs(rules, by_hand, events, at, statuses, goal, result)

  event = events[at]
  is_required = rules.is_required(by_hand, event)
  is_withheld = event.is_internal or by_hand.has(event.id)
  var costs = Costs()
  for index, status in statuses {
    invariant are_costs(rules, by_hand, events, at, statuses[..index], goal, costs)

    skipping = if is_required { none } else { later[index] }
    sending = if not is_withheld and rules.accepts(status, event) {
      later[index_of(statuses, status_after(status, event))].map(cost => Size(cost + 1))
    } else {
      none
    }

    costs.push(cheaper(skipping, sending))
  }

  costs
}

fn cheaper(a: Size?, b: Size?) -> Size? {
  if a is some(x) and b is some(y) { min(x, y) } else { a else b }
}
