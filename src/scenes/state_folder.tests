// The state folder, which keeps runs apart and has what they leave for each other.
import tasks
import server/scenarios { CommandResult, Peers, read_file, set_peer, wait, write_file }
import ../fake_customers { Lag }
import ./helpers/desk {
  by_hand_file, catch_up, give, last_sent_file, mark_file, refusal, settle_time, short_settle,
  start, unseen_file, with_input,
}
import ./helpers/input_files { Settings, write_input }
import ./helpers/shipments { add_charged, add_example, two_systems }

with scenarios
with Peers = two_systems()

// ## The lock

test "a run keeps the lock until its last delivery" {
  Peers.add("S1", "acme", "made $", has: [0])
  with_input(() => {
    set_peer("acme", :slow(2s))
    first = start()
    wait(each(1s, 3s, 5s))
    expect catch_up().stderr == "catch-up: can't start: another run is using the state folder\n"
    expect first.wait_for_exit(1m) == 0
  })
}

test "a dry run keeps the lock until its last read, even if there was no state folder" {
  for id in ["S1", "S2"] { Peers.add(id, "acme", "made") }
  with_input(Settings { max_parallel: 1 }, () => {
    set_peer("acme", :slow(2s))
    dry_run = start("--dry-run")
    wait(each(1s, 3s))
    expect catch_up().stderr == "catch-up: can't start: another run is using the state folder\n"
    expect dry_run.wait_for_exit(1m) == 1 and read_file(mark_file) is none
    expect catch_up().exit_code == 0
  })
}

test "two runs at once don't both send a charge" {
  Peers.add("S1", "acme", "made $", has: [0])
  with_input(() => {
    runs = simulate(only: [], () => tasks.map_index(2, _ => catch_up()))
    refused = CommandResult {
      exit_code: 2,
      stderr: "catch-up: can't start: another run is using the state folder\n",
    }

    expect runs.any(run => run.exit_code == 0)
      and runs.all(run => run.exit_code == 0 or run == refused)
    expect Peers.records["S1"].events == ["e0", "e1"]
  })
}

test "a dry run doesn't call a charge missed that a repair is just sending" {
  for number in 0..3 { add_example("S{number}") }
  Peers.lags["e3"] = Lag { listing: 2s }
  with_input(Settings { ..short_settle, max_parallel: 1 }, () => {
    repair = start()
    wait(500ms)
    expect not catch_up("--dry-run").stdout.contains("lacks essential event")
    expect repair.wait_for_exit(1m) == 0
  })
}

test "whenever two runs overlap, neither is misled by what the other sends" {
  for number in 0..3 { add_example("S{number}") }
  Peers.lags[each("e3", "e6")] = Lag { listing: settle_time, status: settle_time }
  options = [each("", "--dry-run"), each("", "--dry-run")]
  with_input(Settings { ..short_settle, max_parallel: 1 }, () => {
    set_peer("acme", :slow(400ms))
    first = start(options[0])
    wait(700ms * each(0..12))
    second = start(options[1])
    expect first.wait_for_exit(1m) is not none and second.wait_for_exit(1m) is not none

    // Each gives a true report or none, and only a repair keeps another run out.
    reports = [first.stdout(), second.stdout()]
    for report in reports {
      expect not report.contains("no acceptable path") and not report.contains("unfinished")
    }

    refusals = reports.count(report => report.is_empty())
    expect refusals <= if options.has("") { 1 } else { 0 }
  })
}

// ## The files

test "a folder with all four files opens, and a repair only removes the mark" {
  unseen = `{"customers": {"acme": {"S1": ["e2"]}}}`
  by_hand = `{"customers": {"acme": {"S4": ["c1", "c2"]}}}`
  with_input(() => {
    write_file("desk/unsettled", "1\n")
    write_file("desk/last-sent.json", `{"ended":"2020-01-01T00:00:00Z","settle_seconds":30}` + "\n")
    write_file("desk/unseen.json", unseen)
    write_file("desk/settled-by-hand.json", by_hand)
    expect catch_up("--state desk") == CommandResult {
      stdout: "0 shipments\n",
      stderr: "catch-up: waiting 1s for the last run's deliveries to settle\n",
    }

    expect read_file("desk/unsettled") is none
    expect read_file("desk/unseen.json") == unseen
    expect read_file("desk/settled-by-hand.json") == by_hand

    // What's remembered there still can't be settled by hand.
    Peers.add("S1", "acme", "made moving $")
    write_input(Peers.rules, Peers.shipments)
    expect refusal("--state desk --dry-run {give("S1", "e2")}").contains("since it was accepted")
  })
}

test "a damaged file is named, and no run starts" {
  add_example()
  (name, contents, problem) = each(
    ("settled-by-hand.json", `{"customers": {"acme": {"S1": "e2"}}}`, "is damaged: "),
    ("unseen.json", `{"customers": {"acme": {"S1": ["e2"]`, "is damaged: "),
    ("last-sent.json", `{"settle_seconds": 30}`, "is damaged: "),
    ("unsettled", "soon\n", "isn't a number of seconds\n"),
  )
  with_input(() => {
    write_file(".catch-up/{name}", contents)
    reason = "catch-up: can't start: the file `{name}` in the state folder {problem}"
    expect refusal(each("", "--dry-run")).contains(reason)
  })
}

test "a damaged mark isn't taken for none" {
  Peers.add("S1", "acme", "made")
  with_input(() => {
    write_file(mark_file, each("", "soon", "-1"))
    expect refusal(each("", "--dry-run")).contains("unsettled")
  })
}

test "if the note of the last repair's end is damaged, no run starts" {
  add_example()
  damaged = each("", "\{\}", `{"ended": "2027-01-09T12:00:00Z", "settle_seconds": -1}`)
  with_input(() => {
    write_file(last_sent_file, damaged)
    expect refusal(each("", "--dry-run")).contains("last-sent.json")
  })
}

test "if what's remembered is damaged, no run starts" {
  add_example()
  damaged = each(
    "",
    "\{\}",
    `{"customers": {"acme": {"S1": ["e3"]`,
    `{"customers": {"acme": {"S1": "e3"}}}`,
    `{"customers": {"acme": {"S1": ["e3"], "S1": []}}}`,
    `{"customers": {}, "acme": {"S1": ["e3"]}}`,
  )
  with_input(() => {
    write_file(unseen_file, damaged)
    expect refusal(each("", "--dry-run")).contains("unseen.json")
  })
}

test "if what's kept is damaged, no run starts" {
  add_charged()
  damaged = each(
    "",
    "[]",
    "\{\}",
    `{"customers": {"acme": {"S4": ["c1"]`,
    `{"customers": {"acme": {"S4": ["c1"], "S4": []}}}`,
    `{"customers": {}, "acme": {"S4": ["c1"]}}`,
  )
  with_input(() => {
    write_file(by_hand_file, damaged)
    for options in ["", "--dry-run", give("S4", "c2")] {
      expect refusal(options).contains("settled-by-hand.json")
    }
  })
}
