import ./samples { events_of, ids_of, rules_of }

fn plan_for(history: Str, status: Str, has: Str, by_hand: Str = "") -> Plan {
  record = Record { status, events: ids_of(has) }
  choose(rules_of(">a a>b b>a b>c"), ids_of(by_hand), events_of(history), record)
}

test "a system with no record starts from the beginning" {
  expect choose(rules_of(">a a>b"), Set(), events_of("a $ b"), Record {}) == :send([0, 1, 2])
}

test "only events after the record's latest are sent" {
  expect plan_for("a $ b $ c", "b", has: "e0 e1 e2") == :send([3, 4])
  expect plan_for("a b a b c", "a", has: "e2") == :send([3, 4])
}

test "the order in which a record lists its events doesn't matter" {
  expect plan_for("a $ b c", "b", has: "e2 e0 e1") == :send([3])
}

test "a record agrees if it has the true status and every essential event" {
  expect plan_for("a $ b", "b", has: "e0 e1 e2") == :agrees
  expect plan_for("a $ b a", "a", has: "e0 e1") == :agrees
}

test "a record with the true status is still sent its charge" {
  expect plan_for("a b $", "b", has: "e0 e1") == :send([2])
}

test "a charge that later events have overtaken can't be sent or skipped" {
  expect plan_for("a $ b c", "b", has: "e0 e2") == :blocked(:missed_essential("e1"))
  expect plan_for("a $ b", "b", has: "e0 e2") == :blocked(:missed_essential("e1"))
}

test "a record that knows more than the history is left alone" {
  expect plan_for("a b", "a", has: "e0 e7") == :blocked(:unknown_event("e7"))
}

test "a status that leads nowhere has no route" {
  expect plan_for("a b", "lost", has: "e0") == :blocked(:no_route)
  expect plan_for("a b", "a", has: "e0 e1") == :blocked(:no_route)
}

test "a record needn't have a charge that was settled by hand, but needs every other" {
  expect plan_for("a $ b", "b", has: "e0 e2", by_hand: "e1") == :agrees
  expect plan_for("a b $", "b", has: "e0 e1", by_hand: "e2") == :agrees
  expect plan_for("a $ $ b", "b", has: "e0 e3", by_hand: "e1") == :blocked(:missed_essential("e2"))
}

test "an event that was settled by hand doesn't move the record on, unless the record has it" {
  expect plan_for("a $ b $ c", "a", has: "e0", by_hand: "e3") == :send([1, 2, 4])
  expect plan_for("a b $ c", "a", has: "e0 e2", by_hand: "e2") == :blocked(:no_route)
}

test "an event that was settled by hand still gives the true status" {
  expect plan_for("a b c", "b", has: "e0 e1", by_hand: "e2") == :blocked(:no_route)
}

test "an internal event that the record has is like any other there" {
  expect plan_for("a $! b! c", "b", has: "e0 e1 e2") == :send([3])
  expect plan_for("a b c!", "c", has: "e0 e1 e2") == :agrees
  expect plan_for("a $ b! c", "b", has: "e0 e2") == :blocked(:missed_essential("e1"))
}

test "a record doesn't agree without an internal event's status, or an internal charge" {
  expect plan_for("a b c!", "b", has: "e0 e1") == :blocked(:no_route)
  expect plan_for("a b $!", "b", has: "e0 e1") == :blocked(:internal_essential("e2"))
  expect plan_for("a $! b", "b", has: "e0 e2") == :blocked(:missed_essential("e1"))
}

test "with no record, a charge comes before any status even if no event has one" {
  for history in ["$ a", "$"] {
    expect choose(rules_of(">a"), Set(), events_of(history), Record {})
      == :blocked(:before_any_status("e0"))
  }

  expect choose(rules_of(">a"), Set(), events_of("a! $ a"), Record {}) == :blocked(:no_route)
}

fn missed_in(history: Str, status: Str, has: Str, by_hand: Str = "") -> List<Size> {
  :blocked(obstacle) = plan_for(history, status, has, by_hand) else panic("the record has a path")
  record = Record { status, events: ids_of(has) }
  missed(rules_of(""), ids_of(by_hand), events_of(history), record, obstacle)
}

test "every charge that was overtaken is missed, but not one that can still be sent" {
  expect missed_in("a $ $ $ b $ c", "b", has: "e0 e2 e4") == [1, 3]
}

test "with no route, every charge that the record lacks is missed" {
  expect missed_in("a $ $ c $", "a", has: "e0 e1") == [2, 4]
}

test "what was settled by hand isn't missed" {
  expect missed_in("a $ $ b", "b", has: "e0 e3", by_hand: "e1") == [2]
  expect missed_in("a $ c $", "a", has: "e0", by_hand: "e3") == [1]
}

test "nothing is missed by a record that knows more than the history" {
  expect missed_in("a $ b", "b", has: "e0 e2 e7") == []
}

fn overdue_in(history: Str, has: Str, accepted: Str) -> Text? {
  record = Record { status: "a", events: ids_of(has) }
  overdue(rules_of(""), events_of(history), record, ids_of(accepted))
}

test "of the accepted events that a record lacks, the earliest essential one is named" {
  expect overdue_in("a b $ $ c", has: "e0", accepted: "e4 e3 e2 e1") == "e2"
  expect overdue_in("a b $ $ c", has: "e0 e2 e4", accepted: "e2 e3") == "e3"
}

test "if none is essential, the last is named, unless the record has got past it" {
  expect overdue_in("a b a c", has: "e0", accepted: "e2 e1") == "e2"
  expect overdue_in("a b a c", has: "e0 e2", accepted: "e2 e1") is none
  expect overdue_in("a b a c", has: "", accepted: "") is none
}

test "an accepted event that the history doesn't have is overdue until the record has it" {
  expect overdue_in("a b", has: "e0 e1", accepted: "e7") == "e7"
  expect overdue_in("a b", has: "e0 e7", accepted: "e7") is none
}
