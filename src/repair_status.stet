// Whether a record's status has followed the events that were delivered to it.
part of repair

// A record may list an event before it takes on that event's status. So this compares its status
// with the last one that was delivered, or with a later one that it lists, as from a live
// notification.
fn has_latest_status(events: [Event], record: Record, delivered: [Size]) -> Bool {
  claim if result and is_in_order(delivered) { follows_status(events, record, delivered) }

  at = delivered.last_where(position => events[position].status is not none) else return true
  later = events[at + 1..].filter(event => record.events.has(event.id))
  record.status == (true_status(later) else events[at].status)
}

// ## A status that may yet change
//
// A history can leave its true status and come back to it. A record that has yet to leave then
// looks just like one that's back. Two decisions have to allow for that, and they can't share a
// test, since they don't know the same things and their caution doesn't cost the same.

// Whether an early read that shows this status mustn't end the wait. Each "yes" can cost a shipment
// the settle time, so this uses all that the wait's reads have shown: `statuses` leaves out those
// that the record is known to have passed through.
fn may_yet_leave(status: Status, statuses: [Status]) -> Bool {
  first = statuses.find(status) else return false
  statuses[first..].any(later => later != status)
}

// Returns the record's status before this run, and then each one that the run gave it.
fn statuses_given(events: [Event], ledger: Ledger) -> List<Status> {
  var statuses: List<Status> = [ledger.status_before]
  for at in ledger.delivered {
    if events[at].status is some(status) { statuses.push(status) }
  }

  statuses
}

// Leaves out the statuses that a record must have passed through, if it now has this one.
fn statuses_from(status: Status, statuses: [Status]) -> List<Status> {
  statuses[(statuses.find(status) else 0)..]
}

// Whether the next run has to wait, though the record agrees. There may have been no wait here, and
// so no reads to show the record leaving. And a "yes" only costs the next run one settle time. So
// this counts any other status that was delivered once the record could have had the true one, even
// from an event that this run skipped.
fn may_mislead_next_run(events: [Event], ledger: Ledger) -> Bool {
  goal = true_status(events)
  in_history = events.find_where(event => event.status == goal) else events.size
  true_since = min(in_history, ledger.found_true_at else events.size)
  ledger.delivered.any(at => at >= true_since and leads_away(events[at], goal))
}

fn leads_away(event: Event, goal: Status) -> Bool {
  event.status is not none and event.status != goal
}
