// Several shipments at once, and when a system is taken to be down.
import server/scenarios { Behavior, CommandResult, Peers, set_peer, set_peer_behavior, wait }
import ../fake_customers { Mishap }
import ./helpers/desk { catch_up, short_settle, with_input }
import ./helpers/generated { Parallel }
import ./helpers/input_files { Settings }
import ./helpers/shipments { add_example, two_systems, whole_trip }

with scenarios
with Peers = two_systems()

test "a customer's shipments go in parallel, as many at a time as it allows" {
  for number in 0..12 { Peers.add("S{number}", "acme", "made") }
  (settings, batches) =
    each((Settings {}, 3), (Settings { max_parallel: 1 }, 12), (Settings { max_parallel: 12 }, 1))
  with_input(settings, () => {
    set_peer("acme", :slow(1s))
    began = Clock.now()
    expect catch_up().exit_code == 0

    // Each shipment takes three calls.
    expect 3s * batches <= Clock.now() - began < 3s * batches + 1s
  })
}

test "a slow customer doesn't hold up another, and the report keeps the file's order" {
  for number in 0..10 {
    Peers.add("S{number}", if number == 8 { "globex" } else { "acme" }, "made")
  }

  with_input(() => {
    set_peer("acme", :slow(5s))
    lines = catch_up().stdout.lines()
    expect Peers.calls[..3] == ["read S8", "send S8 e0", "read S8"]
    for number in 0..10 {
      expect lines[number] == "S{number} ({Peers.shipments["S{number}"].customer}): agrees; sent e0"
    }
  })
}

test "in any order of tasks, each shipment is repaired once, and its line is its own" (
  is_acme: [Bool; 6],
) {
  // No two shipments need the same events.
  var stdout = ""
  for number, own in is_acme {
    customer = if own { "acme" } else { "globex" }
    Peers.add("S{number}", customer, "made " + "moving ".repeat(number) + "$", has: [0])
    ids = if number == 0 { "e1" } else { "e{number}, e{number + 1}" }
    stdout.add("S{number} ({customer}): agrees; sent {ids}\n")
  }

  with_input(() => {
    expect simulate(only: [], () => catch_up())
      == CommandResult { stdout: stdout + "6 shipments; agrees: 6\n" }
    expect Peers.calls.count(call => call.starts_with("read")) == 12
  })
}

test "many shipments get through two unreliable systems" {
  for number in 0..12 {
    Peers.add("S{number}", if number % 2 == 0 { "acme" } else { "globex" }, whole_trip)
  }

  with_input(() => {
    for name in ["acme", "globex"] { set_peer(name, :flaky(30)) }
    first = simulate(only: [], () => catch_up())
    for line in first.stdout.lines().filter(line => line.contains("): agrees")) {
      expect Peers.records[line.cut(' ').0].status == "delivered"
    }

    for name in ["acme", "globex"] { set_peer(name, :ok) }
    expect catch_up().exit_code == 0
    wait(1m)
    expect Peers.records.count(
      (_, record) => record.status == "delivered" and record.events.has("e2")
    ) == 12
  })
}

test "a system that's down is given up on, and the others are still repaired" {
  for number in 0..25 { Peers.add("A{number}", "acme", "made") }
  Peers.add("G", "globex", "made")
  with_input(Settings { max_parallel: 1 }, () => {
    set_peer_behavior(
      "acme",
      each(
        Behavior { response: :down },
        Behavior { response: :stall },
        Behavior { response: :status(503) },
      ),
    )
    lines = catch_up().stdout.lines()
    expect lines[19].starts_with("A19 (acme): unfinished: can't read the record: ")
    expect lines[20] == "A20 (acme): unfinished: not tried, since the system seems to be down"
    expect lines[25..] == ["G (globex): agrees; sent e0", "26 shipments; agrees: 1; unfinished: 25"]
  })
}

test "a system that's down is given up on, whichever of its shipments fails last" (
  max_parallel: Parallel,
) {
  // Another customer's shipments don't break the row.
  for number in 0..200 {
    Peers.add("A{number}", "acme", "made")
    if number % 10 == 0 { Peers.add("G{number}", "globex", "made") }
  }

  with_input(Settings { max_parallel }, () => {
    set_peer("acme", :status(503))
    lines = catch_up().stdout.lines()
    expect lines.last() == "220 shipments; agrees: 20; unfinished: 200"
    expect lines.count(line => line.contains("can't read")) >= 20
    expect lines[219] == "A199 (acme): unfinished: not tried, since the system seems to be down"
  })
}

test "a system isn't given up on if its failures don't come in a row" {
  for number in 0..40 { Peers.add("S{number}", "acme", "made") }
  Peers.mishaps = List.filled_by(39, at => if at == 19 { none } else { some(Mishap.busy(86_400)) })
  with_input(Settings { max_parallel: 1 }, () => {
    expect catch_up().stdout.lines()[39..]
      == ["S39 (acme): agrees; sent e0", "40 shipments; agrees: 2; unfinished: 38"]
  })
}

test "bad shipments that only end together don't stop the good ones" {
  for number in 0..150 {
    Peers.add("S{number}", "acme", "made")
    if number % 2 == 0 { Peers.jammed.add("S{number}") }
  }

  with_input(Settings { max_parallel: 40 }, () => {
    set_peer("acme", :slow(1s))
    expect catch_up().stdout.lines().last() == "150 shipments; agrees: 75; unfinished: 75"
  })
}

// How many bad shipments come before a good one. Twenty would mean that the system is down.
type BadRun = Int where 0 <= it <= 19

test "however its shipments overlap, a system that's up has all of its good ones repaired" (
  bad_runs: [BadRun; 4],
  max_parallel: Parallel,
) {
  // The last 25 are good, so that some have yet to start when the bad ones end.
  var is_bad = List<Bool>()
  for size in bad_runs { is_bad += List.filled(size, true) + [false] }
  is_bad.grow_by(25, false)
  for number, bad in is_bad {
    Peers.add("S{number}", "acme", "made")
    if bad { Peers.jammed.add("S{number}") }
  }

  with_input(Settings { ..short_settle, max_parallel }, () => {
    set_peer("acme", :slow(100ms))
    lines = catch_up().stdout.lines()
    for number, bad in is_bad {
      says = if bad { "unfinished: can't deliver e0: HTTP status 500" } else { "agrees; sent e0" }
      expect lines[number] == "S{number} (acme): {says}"
    }
  })
}

test "with --try-all, a row of bad shipments doesn't stop the good ones" {
  for number in 1..=100 {
    add_example("S{number}")
    if number <= 24 { Peers.jammed.add("S{number}") }
  }

  with_input(Settings { settle_seconds: 1 }, () => {
    expect catch_up().stdout.lines().last() == "100 shipments; unfinished: 100"

    run = catch_up("--try-all")
    expect run.exit_code == 3
    expect run.stdout.lines()[0] == "S1 (acme): unfinished: can't deliver e1: HTTP status 500"
    expect run.stdout.lines().last() == "100 shipments; agrees: 76; unfinished: 24"
  })
}

type BadRow = Int where 0 <= it <= 45

test "with --try-all, every shipment is tried, whatever came before it" (
  good_before: BadRun,
  bad: BadRow,
  max_parallel: Parallel,
  is_dry_run: Bool,
) {
  size = good_before + bad + 25
  for number in 0..size { Peers.add("S{number}", "acme", "made") }
  with_input(Settings { ..short_settle, max_parallel }, () => {
    for number in good_before..good_before + bad { Peers.unreadable.add("S{number}") }
    lines = catch_up(if is_dry_run { "--try-all --dry-run" } else { "--try-all" }).stdout.lines()
    for number in 0..size {
      says = if good_before <= number < good_before + bad {
        "unfinished: can't read the record: HTTP status 500"
      } else if is_dry_run {
        "behind: would send e0"
      } else {
        "agrees; sent e0"
      }

      expect lines.get(number) == "S{number} (acme): {says}"
    }
  })
}

test "a run of records that the system won't show doesn't stop the rest" {
  for number in 0..25 {
    Peers.add("old{number}", "acme", "made")
    Peers.archived.add("old{number}")
  }

  Peers.add("S1", "acme", "made")
  with_input(() => {
    expect catch_up().stdout.lines()[24..26] == [
      "old24 (acme): unfinished: can't read the record: HTTP status 410",
      "S1 (acme): agrees; sent e0",
    ]
  })
}
