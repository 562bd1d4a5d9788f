import ./rules { true_status }
import ./samples { events_of, ids_of, rules_of }

// Returns the route for a system that has no record yet.
fn route_for(rules: Rules, history: Str, by_hand: Str = "") -> List<Size>? {
  events = events_of(history)
  shortest(rules, ids_of(by_hand), events, 0, none, true_status(events))
}

test "only the steps that the system insists on are sent" {
  expect route_for(rules_of(">a a>b b>c c>d"), "a b c d") == [0, 1, 2, 3]
  expect route_for(rules_of(">a a>b b>c c>d a>c"), "a b c d") == [0, 2, 3]
  expect route_for(rules_of(">a a>b b>c c>d >d"), "a b c d") == [3]
}

test "a long jump isn't taken if it's a dead end" {
  expect route_for(rules_of(">a a>b a>c b>d"), "a b c d") == [0, 1, 3]
}

test "a step that never happened, or happened too early, isn't used" {
  expect route_for(rules_of(">a a>x x>b"), "a b") is none
  expect route_for(rules_of(">a a>x x>b"), "x a b") is none
}

test "an essential event is sent even if that takes a detour" {
  expect route_for(rules_of(">a a>b b>c a>c"), "a $ b $ c") == [0, 1, 3, 4]
  expect route_for(rules_of(">a a>b b>c a>c", essential: "b"), "a b c") == [0, 1, 2]
  expect route_for(rules_of(">a a>c", essential: "b"), "a b c") is none
}

test "an event that was settled by hand is left out, and so is its detour" {
  expect route_for(rules_of(">a a>b b>c a>c"), "a $ b $ c", by_hand: "e1") == [0, 3, 4]
  expect route_for(rules_of(">a a>b b>c a>c", essential: "b"), "a b c", by_hand: "e1") == [0, 2]
  expect route_for(rules_of(">a"), "$ a", by_hand: "e0") == [1]
}

test "an event that was settled by hand is no step, even if there's no other" {
  expect route_for(rules_of(">a a>b b>c"), "a b b c", by_hand: "e2") == [0, 1, 3]
  expect route_for(rules_of(">a a>b b>c"), "a b c", by_hand: each("e0", "e1", "e2")) is none
}

test "an internal event is no step, even if the route is then longer, or there's none" {
  expect route_for(rules_of(">a a>b b>c c>e a>d d>e"), "a b c d! e") == [0, 1, 2, 4]
  expect route_for(rules_of(">a a>b b>c"), each("a! b c", "a b! c", "a b c!")) is none
}

test "an internal event gives the true status, which another event may reach" {
  expect route_for(rules_of(">a a>b b>c"), "a b c b!") == [0, 1]
}

test "of the equally short routes with no internal event, the later is taken" {
  expect route_for(rules_of(">a a>b b>b b>c"), "a b b b! c") == [0, 2, 4]
}

test "an essential event that's internal is neither sent nor skipped, unless it's settled by hand" {
  expect route_for(rules_of(">a a>b"), "a $! b") is none
  expect route_for(rules_of(">a a>b"), "a $! b", by_hand: "e1") == [0, 2]
}

test "a charge needs a record to go on" {
  expect route_for(rules_of(">a >b a>b"), "a $ b") == [0, 1, 2]
  expect route_for(rules_of(">a"), "$ a") is none
}

test "a status only follows itself if the rules say so" {
  expect route_for(rules_of(">a a>b", essential: "a"), "a a b") is none
  expect route_for(rules_of(">a a>a a>b", essential: "a"), "a a b") == [0, 1, 2]
}

test "a status that a record may start with can't follow just any other" {
  expect route_for(rules_of(">a >b"), "a $ b") is none
}

test "kinds and statuses are compared exactly" {
  expect route_for(rules_of(">a", essential: "Charge"), "a $") == [0]
  expect route_for(rules_of(each(">A a>b", ">a A>b", ">a a>B")), "a b") is none
}

test "of two equally short routes, the one with the later events is taken" {
  expect route_for(rules_of(">a a>b b>b b>c"), "a b b b c") == [0, 3, 4]
}

test "an empty history needs nothing" { expect route_for(rules_of(""), "") == [] }

// ## A plain version, which tries every subset of the events

type Place = a | b | c
data Happening { place: Place?, is_essential: Bool, is_by_hand: Bool, is_internal: Bool }
type Story = List<Happening> where it.size <= 8

// Replays the chosen events. `allowed` has a change from none for each first status.
fn replays_well(
  story: [Happening],
  allowed: [(Place?, Place)],
  start: Place?,
  chosen: [Size],
) -> Bool {
  var believed = start, truth: Place? = none
  for at, happening in story {
    truth = happening.place else truth
    if not chosen.has(at) {
      if happening.is_essential and not happening.is_by_hand { return false }
    } else if happening.is_by_hand or happening.is_internal {
      return false
    } else if happening.place is some(place) {
      if not allowed.has((believed, place)) { return false }
      believed = place
    } else if believed is none {
      return false
    }
  }

  believed == truth
}

test "no subset of the events is shorter" (
  drawn: Story,
  allowed: List<(Place?, Place)>,
  start: Place?,
) {
  var story: List<Happening> = drawn
  if each(true, false) {
    for edit happening in story { happening.is_by_hand = false }
  }

  if each(true, false) {
    for edit happening in story { happening.is_internal = false }
  }

  var fewest: Size? = none
  for subset in 0..(1 << story.size) {
    var chosen = List<Size>()
    for at in 0..story.size {
      if ((subset >> at) & 1) == 1 { chosen.push(at) }
    }

    if replays_well(story, allowed, start, chosen) {
      fewest = min(chosen.size, fewest else chosen.size)
    }
  }

  changes = allowed.map(((before, next)) => "{before?.name else ""}>{next.name}")
  events = story.map(happening => Event {
    id: if happening.is_by_hand { "settled" } else { "e" },
    kind: if happening.is_essential { "charge" } else { "scan" },
    status: happening.place.map(place => "{place.name}"),
    is_internal: happening.is_internal,
  })

  status = start.map(place => "{place.name}")
  route =
    shortest(rules_of(changes.join(" ")), ids_of("settled"), events, 0, status, true_status(events))

  expect route?.size == fewest
  if route is some(found) {
    expect found.is_sorted() and replays_well(story, allowed, start, found)
  }
}
