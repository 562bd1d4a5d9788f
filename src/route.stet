// Finds the fewest events that take a record from one status to another.
//
// A route is a list of positions in a shipment's history. Always taking the farthest event that's
// accepted can lead to a dead end, so the search considers every status at every position.
import ./history { Event }
import ./rules { Rules, Status, status_after }

// For each of the statuses that a record can have, the fewest events that it still needs, or none
// if it can't reach the goal.
type Costs = List<Size?>

// Returns a shortest route through `events[start..]`, or none if the system would accept none. If
// there's a tie, it leaves out the earlier event, so that the customer gets the fresher news.
pub fn shortest(
  rules: Rules,
  events: [Event],
  start: Size,
  status: Status,
  goal: Status,
) -> List<Size>? {
  require start <= events.size

  statuses = possible_statuses(status, events)
  costs = cost_table(rules, events, statuses, goal)

  var route = List<Size>(), current = index_of(statuses, status)
  if costs[start][current] is none { return none }
  for at in start..events.size {
    can_skip = not rules.is_essential(events[at]) and costs[at + 1][current] == costs[at][current]
    if not can_skip {
      route.push(at)
      current = index_of(statuses, status_after(statuses[current], events[at]))
    }
  }

  route
}

fn possible_statuses(status: Status, events: [Event]) -> List<Status> {
  var statuses: List<Status> = [status]
  for event in events {
    if event.status is some(next) { statuses.push_unique(next) }
  }

  statuses
}

fn index_of(statuses: [Status], status: Status) -> Size {
  statuses.find(status) else panic("every status that a record can have is listed")
}

// Returns the costs at each position, and last of all the costs when no events are left.
fn cost_table(rules: Rules, events: [Event], statuses: [Status], goal: Status) -> List<Costs> {
  var costs = List.filled(events.size + 1, Costs())
  costs[events.size] = statuses.map(status => if status == goal { some(Size(0)) } else { none })
  for at in reverse 0..events.size {
    costs[at] = costs_before(rules, events[at], statuses, costs[at + 1])
  }

  costs
}

fn costs_before(rules: Rules, event: Event, statuses: [Status], later: [Size?]) -> Costs {
  var costs = Costs()
  for index, status in statuses {
    skipping = if rules.is_essential(event) { none } else { later[index] }
    sending = if rules.accepts(status, event) {
      later[index_of(statuses, status_after(status, event))].map(cost => Size(cost + 1))
    } else {
      none
    }

    costs.push(cheaper(skipping, sending))
  }

  costs
}

fn cheaper(a: Size?, b: Size?) -> Size? {
  if a is some(x) and b is some(y) { min(x, y) } else { a else b }
}
