// How long a run waits for the last one's deliveries to settle.
import server/scenarios {
  Behavior, CommandResult, Peers, checkpoint, move_clock, read_file, set_disk_fault, set_peer,
  set_peer_behavior, wait, write_file,
}
import ../fake_customers { FakeRecord, Lag }
import ../samples { rules_of }
import ./helpers/desk {
  catch_up, expect_run, list_of, mark_file, short_settle, start, stop, with_input, write_histories,
}
import ./helpers/generated { Errand, LeftOut, Seconds, Step, add_wandering, carry_out }
import ./helpers/input_files { Settings, change_settings, write_input }
import ./helpers/shipments { add_example, all_five, set_in_transit, two_systems }

with scenarios
with Peers = two_systems()

// Checks how long a run takes before its first read, to within a tenth of a second.
fn expect_wait(time: Duration, options: Str = "") {
  since = checkpoint()
  run = start(options)
  if time > 0s { wait(time - 100ms) }
  expect since.outgoing_calls("GET").is_empty()
  wait(200ms)
  expect not since.outgoing_calls("GET").is_empty() and run.wait_for_exit(1m) is not none
}

// ## After a run that may have left something on its way

test "a run that follows a killed one waits for the charge that's still on its way" {
  Peers.add("S1", "acme", "made $", has: [0])
  with_input(() => {
    set_peer_behavior("acme", Behavior { path: "/shipments/S1/events", response: :slow(9s) })
    stop(start(), :kill, after: 1s)

    expect catch_up() == CommandResult {
      stdout: "S1 (acme): agrees\n1 shipment; agrees: 1\n",
      stderr: "catch-up: waiting 30s for the last run's deliveries to settle\n",
    }

    expect Peers.records["S1"].events == ["e0", "e1"]
  })
}

test "Ctrl-C stops the sending and still gives a report, and the next run finishes the job" {
  Peers.add("G", "globex", "made")
  for id in ["A1", "A2"] { Peers.add(id, "acme", "made $ moving") }
  with_input(Settings { max_parallel: 1 }, () => {
    set_peer("acme", :slow(2s))
    first = start()
    stop(first, :int, after: 5s)  // A1's charge is on its way.
    expect first.exit_code() == 130
    expect first.stdout().lines() == [
      "G (globex): agrees; sent e0",
      "A1 (acme): unfinished: the run was interrupted; sent e0; may have arrived: e1",
      "A2 (acme): unfinished: the run was interrupted",
      "3 shipments; agrees: 1; unfinished: 2",
    ]

    expect catch_up().stdout.lines()[1..3]
      == ["A1 (acme): agrees; sent e2", "A2 (acme): agrees; sent e0, e1, e2"]
  })
}

test "only a run that leaves something unfinished makes the next one wait, however late it starts" {
  Peers.add("S1", "acme", "made")
  with_input(Settings { settle_seconds: 45 }, () => {
    set_peer("acme", :down)
    expect catch_up("--state desk").exit_code == 3 and read_file("desk/unsettled") == "45\n"

    set_peer("acme", :ok)
    wait(45s)
    expect catch_up("--state desk").stderr.contains("waiting 45s")
    wait(45s)
    expect catch_up("--state desk").stderr == ""
  })
}

test "a run that soon follows another isn't misled by a record that's still catching up" {
  Peers.rules["acme"] = rules_of("moving>held held>moving", essential: "held")
  Peers.add("S1", "acme", "moving held moving", has: [0])
  for id in ["e1", "e2"] {
    Peers.lags[id] = Lag { listing: each(0s, 3s), status: each(0s, 1s, 3s) }
  }

  with_input(short_settle, () => {
    expect catch_up().stdout.lines()[0] == "S1 (acme): agrees; sent e1, e2"
    wait(each(0s, 2s))
    expect catch_up().stdout.lines()[0] == "S1 (acme): agrees"
    expect Peers.deliveries() == ["send S1 e1", "send S1 e2"]
  })
}

test "the next run waits even if the record had the true status from no event of the history" {
  Peers.rules["acme"] = rules_of("moving>held held>moving", essential: "held")
  Peers.add("S1", "acme", "held moving")
  Peers.records["S1"] = FakeRecord { status: "moving", events: [] }  // as if it was set by hand
  Peers.lags["e0"] = Lag { status: 1s }
  Peers.lags["e1"] = Lag { status: 3s }
  with_input(short_settle, () => {
    expect catch_up().stdout.lines()[0] == "S1 (acme): agrees; sent e0, e1"
    wait(2s)
    expect catch_up().stdout.lines()[0] == "S1 (acme): agrees"
  })
}

// The fake checks at each call that nothing arrives twice, or out of order.
test "whenever a run ends or is killed, the next isn't misled by a slow record" (
  steps: [Step; 3],
  status: Step,
  delays: [(Seconds, Seconds); 4],
  killed_after: Seconds?,
  gap: Seconds,
) {
  add_wandering(steps, status, delays)
  with_input(short_settle, () => {
    set_peer("acme", :slow(400ms))
    stop(start(), :kill, after: killed_after.map(seconds => 1s * seconds) else 1m)
    wait(500ms * gap)
    expect catch_up().exit_code == 0
    expect Peers.records["S1"].status == "moving"
  })
}

test "the next run waits as long as the slowest of the last run's customers needs" {
  Peers.add("S1", "acme", "made")
  Peers.add("S2", "globex", "made")
  with_input(short_settle, () => {
    change_settings("globex", settings => settings.settle_seconds = 90)
    set_peer("globex", :down)
    expect catch_up().exit_code == 3

    // This run's own customers would settle sooner.
    write_input(Peers.rules, Peers.shipments, short_settle)
    set_peer("globex", :ok)
    calls_before = Peers.calls.size
    second = start()
    wait(89s)
    expect Peers.calls.size == calls_before and second.wait_for_exit(2s) == 0
  })
}

test "a run that's stopped while it waits leaves the last run's mark as it was" {
  Peers.add("S1", "acme", "made")
  with_input(short_settle, () => {
    write_file(mark_file, "90\n")
    stop(start(each("", "--dry-run")), each(:int, :kill), after: 10s)
    expect read_file(mark_file) == "90\n" and Peers.calls.is_empty()
  })
}

test "a dry run doesn't call a charge missed while the last run's deliveries are settling" {
  add_example()
  Peers.lags["e3"] = Lag { listing: 2s }
  with_input(short_settle, () => {
    stop(start(), :kill, after: 1s)

    expect catch_up("--dry-run") == CommandResult {
      stdout: "S1 (acme): agrees\n1 shipment; agrees: 1\n",
      stderr: "catch-up: waiting 3s for the last run's deliveries to settle\n",
    }

    expect read_file(mark_file) == "3\n"
  })
}

// ## Running again soon after a repair

test "a run that soon follows a repair isn't misled by a copy that's behind" {
  add_example()
  set_in_transit(has: "e1 e2")
  Peers.copies = [5s, 0s]
  with_input(() => {
    began = Clock.now()
    expect_run(says: "agrees; sent e3, e5, e6", exit_code: 0)
    ended = Clock.now()
    expect ended - began < 1s

    wait(2s)
    expect_run(each("", "--dry-run"), says: "agrees", exit_code: 0)
    expect Clock.now() - ended < 31s
    expect Peers.records["S1"].events == ["e1", "e2", "e3", "e5", "e6"]
  })
}

test "no run waits once the settle time is over, or after a repair that sent nothing" {
  add_example()
  with_input(Settings { settle_seconds: 2 }, () => {
    expect_run(says: "agrees; {all_five}", exit_code: 0)
    wait(3s)
    began = Clock.now()
    for options in ["", "", "--dry-run"] {
      expect catch_up(options)
        == CommandResult { stdout: "S1 (acme): agrees\n1 shipment; agrees: 1\n" }
    }

    expect Clock.now() - began < 1s
  })
}

test "what's left of the settle time counts from the repair's end, whatever runs come between" {
  add_example()
  with_input(() => {
    set_peer("acme", :slow(3s))
    expect catch_up().exit_code == 0
    set_peer("acme", :ok)

    stopped = start(each("", "--dry-run"))
    stop(stopped, each(:int, :kill), after: 10s)
    expect stopped.stderr().starts_with("catch-up: waiting 30s for the last run's deliveries")
    expect_wait(20s, each("", "--dry-run"))
  })
}

test "a clock that's put back doesn't make the wait longer than the settle time" {
  add_example()
  with_input(() => {
    expect catch_up().exit_code == 0
    move_clock(-24h)
    expect_wait(30s)
  })
}

test "if a repair can't note when it ended, the next run waits the whole settle time" {
  add_example()
  with_input(() => {
    set_peer("acme", :slow(1s))
    run = start()
    wait(2s)
    set_disk_fault(:full)
    expect run.wait_for_exit(1m) == 0 and read_file(mark_file) == "30\n"
  })
}

// The fake checks at each call that nothing arrives twice, or out of order.
test "if every read shows each event within the settle time, no run is misled by an earlier one" (
  copies: [Seconds; 3],
  errands: [(Errand, LeftOut, Seconds); 4],
) {
  add_example()
  Peers.add("S2", "acme", "")
  Peers.copies = copies.map(seconds => 1s * seconds)
  with_input(() => {
    var size: Size = 0
    for (errand, left_out, gap) in errands {
      size = max(size, 6 - left_out)
      write_histories(size)
      report = carry_out(errand)
      expect not report.contains("no acceptable path")

      arrived = Peers.arrived("S1")
      offered = report.cut_text("would send").1 else ""
      expect not arrived.any(id => offered.contains(id))
      wait(900ms * gap)
    }

    write_histories(6)
    expect carry_out(:repair).starts_with("S1 (acme): agrees")
    expect Peers.records["S1"].events.count(id => id == "e3") == 1
  })
}

// ## A settle time that's changed between two runs

fn set_settle_seconds(seconds: Int) {
  write_input(Peers.rules, Peers.shipments, Settings { settle_seconds: seconds })
}

test "raising the settle time protects a charge that may have arrived" {
  add_example()
  Peers.lags["e3"] = Lag { listing: 5s }
  Peers.mishaps = [none, :error_after_accepting]
  with_input(Settings { settle_seconds: 1 }, () => {
    first = start()
    stop(first, :int, after: 500ms)
    expect first.exit_code() == 130
    expect first.stdout().lines()[0].ends_with("sent e1; may have arrived: e3")

    set_settle_seconds(8)
    expect_run(says: "agrees; sent e4, e5, e6", exit_code: 0)
    expect Peers.records["S1"].events == ["e1", "e3", "e4", "e5", "e6"]
  })
}

test "raising the settle time protects a charge from a copy that's behind" {
  add_example()
  set_in_transit(has: "e1 e2")
  Peers.copies = [5s, 0s]
  with_input(Settings { settle_seconds: 1 }, () => {
    expect_run(says: "agrees; sent e3, e5, e6", exit_code: 0)
    wait(2s)
    set_settle_seconds(8)
    expect_run(each("", "--dry-run"), says: "agrees", exit_code: 0)
  })
}

// Each run has a settle time for acme and for globex. A third customer, with no shipments, has a
// longer one.
fn set_settle_times(acme: Seconds, globex: Seconds) {
  set_settle_seconds(99)
  change_settings("acme", settings => settings.settle_seconds = acme)
  change_settings("globex", settings => settings.settle_seconds = globex)
}

test "a run waits for the longer of its own settle time and the last run's, and no longer" (
  first: (Seconds, Seconds),
  second: (Seconds, Seconds),
  is_killed: Bool,
  gap: Seconds,
  is_dry_run: Bool,
) {
  Peers.rules["initech"] = rules_of("")
  Peers.add("S1", "acme", "made")
  Peers.add("S2", "globex", "made")
  with_input(() => {
    set_settle_times(first.0, first.1)
    set_peer("acme", :slow(1s))
    run = start()
    if is_killed { stop(run, :kill, after: 500ms) }  // S2 is repaired, and S1 is being read.
    expect run.wait_for_exit(1m) is not none
    set_peer("acme", :ok)
    wait(1s * gap)

    set_settle_times(second.0, second.1)
    longest = max(max(first.0, first.1), max(second.0, second.1))
    seconds = if is_killed { longest } else { max(longest - gap, 0) }
    expect_wait(1s * seconds, if is_dry_run { "--dry-run" } else { "" })
  })
}

// The fake checks at each call that nothing arrives twice.
test "a raised settle time protects a run's charge, however it ended and whatever came between" (
  is_killed: Bool?,
  between: Errand?,
) {
  add_example()
  set_in_transit(has: "e1 e2")
  Peers.add("S2", "acme", "")
  Peers.copies = [20s, 0s]
  if is_killed is not none { Peers.mishaps = [:lost_reply] }
  with_input(short_settle, () => {
    stop(start(), if is_killed == true { :kill } else { :int }, after: 1s)

    write_file("histories.json", list_of("S2", ""))
    if between is some(errand) { _ = carry_out(errand) }
    set_peer("acme", :ok)

    Peers.copies = [20s, 0s]
    set_settle_seconds(30)
    expect catch_up().exit_code == 0
    expect Peers.records["S1"].events == ["e1", "e2", "e3", "e5", "e6"]
  })
}
