// Records that are slow to show what was accepted.
import server/scenarios {
  Behavior, CommandResult, Peers, checkpoint, remove_file, set_peer_behavior, wait,
}
import ../fake_customers { FakeRecord, Lag, Mishap, Rebuff, for_good }
import ../samples { rules_of }
import ./helpers/desk {
  catch_up, expect_run, last_sent_file, mark_file, settle_time, short_settle, start, unseen_file,
  with_input,
}
import ./helpers/generated {
  Delays, Hitch, Hitches, Seconds, Step, add_wandering, rules_without, set_hitches, set_lags,
}
import ./helpers/shipments {
  add_example, all_five, e3_not_shown, lacks, moment, no_route, two_systems,
}

with scenarios
with Peers = two_systems()

test "a record that's slow to show a charge is read again, and isn't sent it twice" {
  Peers.add("S1", "acme", "made $", has: [0])
  Peers.stale_replies = List.filled(2, Peers.records["S1"])
  with_input(() => {
    began = Clock.now()
    expect catch_up().stdout.lines()[0] == "S1 (acme): agrees; sent e1"
    expect Peers.calls == ["read S1", "send S1 e1", "read S1", "read S1"]
    expect Clock.now() - began >= 250ms
  })
}

test "an event that's accepted but never shown isn't sent again, and the record doesn't agree" {
  Peers.add("S1", "acme", "made $", has: [0])
  with_input(() => {
    set_peer_behavior("acme", Behavior { path: "/shipments/S1/events", response: :status(202) })
    since = checkpoint()
    expect catch_up().stdout.lines()[0]
      == "S1 (acme): unfinished: the system accepted e1, but its record doesn't show it; sent e1"
    expect since.outgoing_calls("POST").size == 1
  })
}

test "a charge that shows later than the scans after it isn't reported as missed" {
  add_example()
  Peers.lags["e3"] = Lag { listing: 2s }
  with_input(short_settle, () => expect_run(says: "agrees; {all_five}", exit_code: 0, waits: true))
}

test "a repair that meets a busy system while its charge doesn't show yet is finished" {
  add_example()
  Peers.lags["e3"] = Lag { listing: 2s }
  Peers.mishaps = [none, none, none, :busy(1)]
  with_input(short_settle, () => expect_run(says: "agrees; {all_five}", exit_code: 0, waits: true))
  expect Peers.records["S1"].events == ["e1", "e3", "e4", "e5", "e6"]
}

test "a charge that's accepted and never shows leaves the shipment unfinished" {
  add_example()
  Peers.lags["e3"] = Lag { listing: for_good }
  with_input(short_settle, () => {
    expect_run(says: "{e3_not_shown}; {all_five}", exit_code: 3, waits: true)
  })
}

test "of several essential events that never show, the earliest is named, and no more is sent" {
  add_example()
  Peers.rules["acme"].essential.add("scan")
  for id in ["e3", each("e4", "e5")] { Peers.lags[id] = Lag { listing: for_good } }
  Peers.mishaps = [none, none, none, none, none, :busy(1)]
  with_input(short_settle, () => {
    expect_run(says: "{e3_not_shown}; sent e1, e2, e3, e4, e5", exit_code: 3, waits: true)
  })

  expect Peers.calls.count(call => call == "send S1 e6") == 1
}

test "a status that's slow to follow the last event is waited for" {
  add_example()
  Peers.lags["e6"] = Lag { status: 2s }
  with_input(short_settle, () => expect_run(says: "agrees; {all_five}", exit_code: 0, waits: true))
}

test "a status that never follows the last event has no acceptable path, after the settle time" {
  add_example()
  Peers.lags["e6"] = Lag { status: for_good }
  with_input(short_settle, () => {
    expect_run(says: "{no_route}; {all_five}", exit_code: 1, waits: true)
  })
}

test "a record that agrees isn't waited for, though it lacks an event that isn't essential" {
  add_example()
  Peers.lags[each("e4", "e6")] = Lag { listing: for_good }
  with_input(short_settle, () => expect_run(says: "agrees; {all_five}", exit_code: 0, waits: false))
}

test "a last event that has no effect on the record isn't sent again" {
  add_example()
  Peers.lags["e6"] = Lag { listing: for_good, status: for_good }
  with_input(short_settle, () => {
    expect_run(
      says: "unfinished: the system accepted e6, but its record doesn't show it; {all_five}",
      exit_code: 3,
      waits: true,
    )
  })
}

test "a charge that was missed before the run is reported with no wait" {
  add_example()
  Peers.records["S1"] = FakeRecord { status: "in_transit", events: ["e1", "e2", "e4"] }
  with_input(short_settle, () => { expect_run(says: lacks("e3"), exit_code: 1, waits: false) })

  expect Peers.calls == ["read S1"]
}

test "the rest of a repair isn't planned from a status that's about to change" {
  Peers.rules["acme"] =
    rules_of("made>held made>delivered held>cleared cleared>delivered", essential: "charge held")
  Peers.add("S1", "acme", "made held cleared $ delivered", has: [0])
  Peers.lags["e1"] = Lag { status: 2s }
  Peers.mishaps = [none, :busy(1)]
  with_input(short_settle, () => {
    expect_run(says: "agrees; sent e1, e2, e3, e4", exit_code: 0, waits: true)
  })
}

test "a record doesn't agree by a status that's about to change" {
  Peers.rules["acme"] = rules_of("moving>held held>moving", essential: "held")
  Peers.add("S1", "acme", "moving held moving", has: [0])
  Peers.lags["e1"] = Lag { status: 2s }
  Peers.mishaps = [none, :busy(1)]
  with_input(short_settle, () => expect_run(says: "agrees; sent e1, e2", exit_code: 0, waits: true))
}

test "a repair that's held up carries on with no wait if the status is up to date" {
  add_example()
  Peers.mishaps = [none, none, none, each(Mishap.busy(1), Mishap.overtaken_by(4))]
  with_input(short_settle, () => {
    began = Clock.now()
    expect catch_up().exit_code == 0 and Clock.now() - began < settle_time
  })
}

test "a record that shows each event within the settle time ends up agreeing" (
  delays: Delays,
  hitches: Hitches,
) {
  add_example()
  set_lags(delays, unit: 1s)
  set_hitches(hitches)
  with_input(short_settle, () => {
    expect catch_up()
      == CommandResult { stdout: "S1 (acme): agrees; {all_five}\n1 shipment; agrees: 1\n" }
    expect Peers.records["S1"].events == ["e1", "e3", "e4", "e5", "e6"]
  })
}

test "however slow a record is, an accepted event isn't sent again or called missed" (
  delays: Delays,
  is_busy: [Bool; 6],
) {
  add_example()
  set_lags(delays, unit: 2500ms)
  set_hitches(is_busy.map(busy => if busy { Hitch.busy } else { Hitch.smooth }))
  with_input(short_settle, () => {
    report = catch_up().stdout
    arrived = Peers.arrived("S1")
    expect Set.of(arrived).size == arrived.size
    expect not report.contains("lacks essential event")
  })
}

// Repairs S1 from no record, with its system busy for one delivery. Every event but the first has
// this lag. Returns what the command said, and what the system really has.
fn repair_afresh(lag: Lag, busy_at: Size) -> (CommandResult, FakeRecord?) {
  for path in [mark_file, last_sent_file, unseen_file] { remove_file(path) }
  Peers.lose_records()
  Peers.lags = Map.of(Peers.shipments["S1"].events[1..], event => ("{event.id}", lag))
  set_hitches(List.filled_by(6, at => if at == busy_at { Hitch.busy } else { Hitch.smooth }))
  run = catch_up()
  (run, Peers.records.get("S1"))
}

test "a slow record ends up with the same events and report as a prompt one" (
  steps: [Step; 5],
  forbidden: [(Step, Step); 2],
  is_listing_slow: Bool,
) {
  Peers.rules["acme"] = rules_without(forbidden)
  Peers.add("S1", "acme", "moving " + steps.map(step => step.word).join(" "))
  slow = Lag { listing: if is_listing_slow { settle_time } else { 0s }, status: settle_time }
  with_input(short_settle, () => {
    for busy_at in 1..6 {
      expect repair_afresh(slow, busy_at) == repair_afresh(Lag {}, busy_at)
    }
  })
}

// ## Reading early

test "records that lag by a moment don't cost the whole settle time" {
  for number in 1..=8 { add_example("S{number}") }
  for number in 1..=6 { Peers.lags["e{number}"] = moment }
  with_input(() => {
    began = Clock.now()
    lines = catch_up().stdout.lines()
    for number in 1..=8 {
      expect lines[number - 1] == "S{number} (acme): agrees; {all_five}"
    }

    expect Clock.now() - began < 5s
  })
}

test "a record is read after a quarter of a second, at doubling gaps, and after the settle time" {
  add_example()
  Peers.lags["e3"] = Lag { listing: for_good }
  with_input(() => {
    since = checkpoint()
    expect_run(says: "{e3_not_shown}; {all_five}", exit_code: 3)
    reads = since.outgoing_calls("GET")[1..].map(call => call.at)
    expect reads.map(at => (at - reads[0]) / 250) == [0, 1, 3, 7, 15, 31, 63, 120]
  })
}

test "a repair takes little more than twice as long as its record lags" (
  delays: Delays,
  scale: Seconds,
) {
  add_example()
  unit = 50ms * 4.pow(scale)
  set_lags(delays, unit)
  longest = delays.map(((listing, status)) => max(listing, status)).max() else 0
  with_input(() => {
    began = Clock.now()
    expect_run(says: "agrees; {all_five}", exit_code: 0)
    expect Clock.now() - began < unit * longest * 2 + 500ms
  })
}

// The fake checks at each call that the wait it asked for is over.
test "an early read that fails decides nothing, and its Retry-After is obeyed" {
  add_example()
  (status, seconds, lag, takes) = each(
    (410, 0, 50ms, 750ms),
    (404, 0, 50ms, 750ms),
    (200, 0, 50ms, 750ms),
    (500, 0, 50ms, 750ms),
    (429, 10, 50ms, 10250ms),
    (429, 60, 50ms, 60250ms),
    (500, 0, 29s, 30s),
  )
  Peers.lags["e3"] = Lag { listing: lag }
  Peers.rebuffs = List.filled(7, none) + [some(Rebuff { status, retry_after_seconds: seconds })]
  with_input(() => {
    began = Clock.now()
    expect_run(says: "agrees; {all_five}", exit_code: 0)
    expect takes <= Clock.now() - began < takes + 200ms
  })
}

test "early reads that hang, or are told to wait for a day, don't hold up the last read" {
  add_example()
  Peers.lags["e3"] = Lag { listing: 1s }
  for_a_day = Behavior { response: :status(429), headers: [("retry-after", "86400")] }
  with_input(() => {
    run = start()
    wait(200ms)
    set_peer_behavior("acme", each(Behavior { response: :stall }, for_a_day))
    wait(29s)
    set_peer_behavior("acme", Behavior {})
    expect run.wait_for_exit(700ms) is none and run.wait_for_exit(300ms) == 0
  })
}

test "an early read doesn't start a new plan" {
  add_example()
  Peers.lags["e3"] = Lag { listing: 1500ms }
  Peers.mishaps = [none, none, :busy(1)]
  with_input(short_settle, () => expect_run(says: "agrees; {all_five}", exit_code: 0, waits: true))
}

test "the wait after an uncertain delivery stays whole" {
  add_example()
  Peers.mishaps = [none, none, none, none, :lost_reply]
  with_input(short_settle, () => expect_run(says: "agrees; {all_five}", exit_code: 0, waits: true))
  expect Peers.calls.count(call => call == "read S1") == 2
}

test "a record that agrees, and lacks an accepted scan, doesn't end the wait" {
  add_example()
  scan = each("e4", "e6")
  Peers.lags["e3"] = moment
  Peers.lags[scan] = Lag { listing: for_good }
  with_input(short_settle, () => expect_run(says: "agrees; {all_five}", exit_code: 0, waits: true))
}

test "a status that comes back only ends the wait once the record has been seen to leave it" {
  Peers.rules["acme"] = rules_of("moving>held held>moving", essential: "held")
  Peers.add("S1", "acme", "moving held moving", has: [0])
  (leaves, returns, waits) = each((0s, 50ms, false), (500ms, 1s, false), (50ms, 50ms, true))
  Peers.lags["e1"] = Lag { listing: 50ms, status: leaves }
  Peers.lags["e2"] = Lag { status: returns }
  with_input(short_settle, () => {
    expect_run(says: "agrees; sent e1, e2", exit_code: 0, waits: waits)
  })
}

test "a status that the record never had before doesn't make it wait" {
  Peers.add("S1", "acme", "made moving out moving out")
  Peers.lags["e4"] = moment
  with_input(short_settle, () => {
    expect_run(says: "agrees; sent e0, e3, e4", exit_code: 0, waits: false)
  })
}

test "a record that's said to agree after an early read never has another status" (
  steps: [Step; 3],
  status: Step,
  gaps: [Seconds; 4],
  busy_at: Seconds?,
) {
  // The events are soon listed, and then the record takes on their statuses one by one.
  add_wandering(steps, status, delays: [])
  var lag = 300ms
  for at, gap in gaps {
    lag += 200ms * gap
    Peers.lags["e{at}"] = Lag { listing: 50ms, status: lag }
  }

  set_hitches(List.filled_by(4, at => if at == busy_at { Hitch.busy } else { Hitch.smooth }))
  with_input(() => {
    expect catch_up().exit_code == 0
    if Peers.calls.last_items(2) != ["read S1", "read S1"] { return }

    for _ in 0..30 {
      expect Peers.visible_record("S1") == Peers.records["S1"]
      wait(100ms)
    }
  })
}
