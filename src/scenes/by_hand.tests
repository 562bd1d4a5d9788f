// Events that the desk has settled with a customer directly.
import tasks
import server/scenarios {
  CommandResult, Peers, read_file, remove_file, set_disk_fault, set_peer, wait, write_file,
}
import ../fake_customers { Lag }
import ../history { Shipment }
import ./helpers/desk {
  by_hand_file, catch_up, compact, empty_list, expect_run, give, list_of, mark_file, refusal,
  settle, settle_time, short_settle, start, stop, with_input, with_unseen_charge,
}
import ./helpers/input_files { Settings, write_input }
import ./helpers/shipments {
  add_charged, add_example, c1, c2, c3, e3, fail_reads, lacks, moment, no_route, two_systems,
}

with scenarios
with Peers = two_systems()

test "a shipment is finished by handing back its missed list" {
  add_charged()
  with_input(() => {
    expect catch_up("--missed list.json").exit_code == 1
    _ = settle("S4", "c1 c2")
    expect_run(
      "--by-hand list.json",
      says: "agrees; sent c3, e4, e5; by hand: c1, c2",
      exit_code: 0,
      missed: empty_list,
    )
  })
}

test "what comes before an event that was settled by hand is still sent" {
  add_charged(has: "")
  with_input(() => {
    expect_run(
      settle("S4", "c3"),
      says: "agrees; sent e1, c1, c2, e3, e4, e5; by hand: c3",
      exit_code: 0,
      missed: empty_list,
    )
  })
}

test "if the true status was settled by hand, there's no acceptable path" {
  add_example()
  Peers.rules["acme"].essential.add("signature")
  with_input(() => {
    missed = list_of("S1", `{"id":"e3","kind":"charge"}`)
    expect_run(settle("S1", "e6"), says: "{no_route}; by hand: e6", exit_code: 1, missed: missed)
    expect Peers.deliveries().is_empty()
  })
}

test "an unfinished line names them too, once each, in the history's order" {
  add_charged()
  Peers.mishaps = [none, :lost_reply]
  fail_reads(after: 1)
  with_input(short_settle, () => {
    options = settle("S4", "c2 c1 c2")
    unread = "unfinished: can't read the record: HTTP status 500"
    expect_run(
      options,
      says: "{unread}; sent c3; by hand: c1, c2; may have arrived: e4",
      exit_code: 3,
      missed: empty_list,
    )
    expect_run(
      "--dry-run {options}",
      says: "{unread}; by hand: c1, c2",
      exit_code: 3,
      missed: empty_list,
    )
  })
}

test "a shipment that isn't tried names them, and no other shipment does" {
  for number in 0..=20 { Peers.add("S{number}", "acme", "made $") }
  with_input(Settings { max_parallel: 1 }, () => {
    set_peer("acme", :down)
    lines = catch_up(settle("S20", "e1")).stdout.lines()
    expect lines.filter(line => line.contains("by hand"))
      == ["S20 (acme): unfinished: not tried, since the system seems to be down; by hand: e1"]
  })
}

test "with nothing settled by hand, the report is as without the option" {
  with_input(() => {
    write_file("hand.json", each("[]", list_of("S9", "")))
    expect catch_up("--dry-run --missed missed.json --by-hand hand.json")
      == CommandResult { stdout: "0 shipments\n" }
    expect compact("missed.json") == empty_list
  })
}

test "only an essential event of that customer's shipment can be settled by hand" {
  Peers.add("S1", "acme", "made moving $ out")
  Peers.add("S2", "acme", "made $")
  charge = `{"id":"e2","kind":"charge","details":{"cents":1250}}`
  good = list_of("S1", charge)
  (given, reason) = each(
    (
      good.trim_suffix("]") + "," + list_of("S9", charge).trim_prefix("["),
      "the histories have no shipment S9 for acme",
    ),
    (good.replace("acme", "globex"), "the histories have no shipment S1 for globex"),
    (good.replace("e2", "e9"), "shipment S1 has no essential event e9"),
    (good.replace("e2", "e3"), "shipment S1 has no essential event e3"),
    (good.replace("e2", "e1"), "shipment S1 has no essential event e1"),
    (good.replace("details", "detials"), "detials"),
  )
  with_input(() => {
    write_file("hand.json", given)
    expect refusal("--by-hand hand.json {each("", "--dry-run")}").contains(reason)
  })
}

test "a file of settled events that's missing isn't taken for an empty one" {
  add_charged()
  with_input(() => { expect refusal("--by-hand hand.json").contains("hand.json") })
}

test "a charge that was accepted and has yet to show can't be settled by hand" {
  with_unseen_charge(() => {
    if each(true, false) { remove_file(mark_file) }
    expect refusal("{give("S1", "e3")} {each("", "--dry-run")}")
      .contains("event e3 of shipment S1 can't be settled by hand")
  })
}

// ## Keeping what was settled by hand

test "the desk settles a list bit by bit, and every later run goes by it" {
  add_charged()
  with_input(() => {
    lacks_c2 = "{lacks("c2")}; by hand: c1"
    expect_run(settle("S4", "c1"), says: lacks_c2, exit_code: 1, missed: list_of("S4", c2))

    // A dry run saves none of what it's given.
    expect_run(
      "--dry-run {give("S4", "c2")}",
      says: "behind: would send c3, e4, e5; by hand: c1, c2",
      exit_code: 1,
      missed: empty_list,
    )
    expect_run(says: lacks_c2, exit_code: 1, missed: list_of("S4", c2))

    expect_run(
      settle("S4", "c2"),
      says: "agrees; sent c3, e4, e5; by hand: c1, c2",
      exit_code: 0,
      missed: empty_list,
    )
    expect_run(
      settle("S4", "c2"),
      says: "agrees; by hand: c1, c2",
      exit_code: 0,
      missed: empty_list,
    )

    write_file("histories.json", "[]")
    expect catch_up().exit_code == 0

    write_input(Peers.rules, Peers.shipments)
    Peers.lose_records()
    expect_run(
      says: "agrees; sent e1, e3, c3, e4, e5; by hand: c1, c2",
      exit_code: 0,
      missed: empty_list,
    )
  })
}

// Runs a story that begins once S4's first two charges have been settled by hand, and S4 finished.
fn with_settled_charges(story: fn()) {
  add_charged()
  with_input(() => {
    expect catch_up(settle("S4", "c1 c2")).exit_code == 0
    wait(30s)
    story()
  })
}

test "what's kept is only for that customer's shipment, and that state folder" {
  with_settled_charges(() => {
    (id, customer, options) =
      each(("S5", "acme", ""), ("S4", "globex", ""), ("S4", "acme", "--state desk"))
    Peers.rules["globex"] = copy Peers.rules["acme"]
    shipment = Shipment { ..Peers.shipments["S4"], id, customer }
    Peers.shipments = Map.of_pairs([("{id}", shipment)])
    Peers.records[id] = copy Peers.records["S4"]
    write_input(Peers.rules, Peers.shipments)
    expect catch_up(options).stdout.lines()[0] == "{id} ({customer}): {lacks("c1")}"
  })
}

test "an event stays settled while the history lacks it, or its kind isn't essential" {
  with_settled_charges(() => {
    var shipments = copy Peers.shipments
    _ = shipments["S4"].events.remove(1)
    write_input(Peers.rules, shipments)
    expect_run(settle("S4", "c2"), says: "agrees; by hand: c2", exit_code: 0, missed: empty_list)

    Peers.rules["acme"].essential = Set()
    write_input(Peers.rules, Peers.shipments)
    expect_run(says: "agrees; by hand: c1, c2", exit_code: 0, missed: empty_list)
  })
}

test "an event is taken back by removing its id, as README.md says" {
  with_settled_charges(() => {
    expect compact(by_hand_file) == `{"customers":{"acme":{"S4":["c1","c2"]}}}`
    write_file(by_hand_file, `{"customers":{"acme":{"S4":["c2"]}}}`)
    expect_run(says: "{lacks("c1")}; by hand: c2", exit_code: 1, missed: list_of("S4", c1))
  })
}

test "if what's given can't be saved, the run doesn't start" {
  with_settled_charges(() => {
    options = give("S4", "c3")
    set_disk_fault(:full)
    expect refusal(options).contains("settled-by-hand.json")
  })
}

test "what's given is kept by a run that's killed while it waits, or at its first call" {
  add_charged(has: "")
  with_input(() => {
    if each(true, false) { write_file(mark_file, "30\n") }
    set_peer("acme", :stall, optional: true)
    stop(start(settle("S4", "c1")), :kill, after: 1s)

    set_peer("acme", :ok)
    expect_run(
      says: "agrees; sent e1, c2, e3, c3, e4, e5; by hand: c1",
      exit_code: 0,
      missed: empty_list,
    )
  })
}

test "whatever fails, a run that makes a call has kept what it was given, and nothing kept is lost" {
  with_settled_charges(() => {
    Peers.lose_records()
    Peers.calls = []
    options = settle("S4", "c3")
    _ = simulate(() => catch_up(options))
    has_called = not Peers.calls.is_empty()
    line = catch_up("--dry-run").stdout.lines()[0]
    expect line.ends_with("; by hand: c1, c2, c3")
      or (not has_called and line.ends_with("; by hand: c1, c2"))
  })
}

test "of two runs at once, each that starts has its events kept" {
  add_charged()
  with_input(() => {
    charges = [c1, c2]
    for at, charge in charges { write_file("{at}.json", list_of("S4", charge)) }
    Peers.by_hand = Set.of([("S4", "c1"), ("S4", "c2")])
    runs = simulate(only: [], () => tasks.map_index(2, at => catch_up("--by-hand {at}.json")))
    kept = read_file(by_hand_file) else panic("one of them gets the lock")
    for at, run in runs { expect kept.contains("c{at + 1}") == (run.exit_code != 2) }
  })
}

// ## Several files for --by-hand

test "a run goes by every file for --by-hand, and so do later runs" {
  for id in ["S1", "S2"] {
    add_example(id)
    Peers.by_hand.add((id, "e3"))
  }

  with_input(short_settle, () => {
    write_file("mon.json", list_of("S1", e3))
    write_file("tue.json", list_of("S2", e3))
    says = "agrees; sent e1, e4, e5, e6; by hand: e3"
    stdout = "S1 (acme): {says}\nS2 (acme): {says}\n2 shipments; agrees: 2\n"
    expect catch_up("--by-hand mon.json --by-hand tue.json") == CommandResult { stdout }

    wait(settle_time)
    Peers.lose_records()
    expect catch_up() == CommandResult { stdout }
  })
}

// The fake checks at each call that nothing settled arrives, and that no other charge is skipped.
test "however the billed charges are spread over files, a run goes by them all" (
  files: [[Bool; 3]; 3],
  is_dry_run: Bool,
) {
  add_charged(has: "")
  with_input(() => {
    var options = if is_dry_run { "--dry-run" } else { "" }
    for number, has in files {
      var events = List<Text>()
      for at, charge in [c1, c2, c3] {
        if not has[at] { continue }
        events.push(charge)
        Peers.by_hand.add(("S4", "c{at + 1}"))
      }

      write_file("{number}.json", list_of("S4", events.join(",")))
      options.add(" --by-hand {number}.json")
    }

    (verdict, named) = catch_up(options).stdout.lines()[0].cut_text("; by hand: ")
    expect verdict.contains(if is_dry_run { "would send" } else { "agrees" })
    for id in ["c1", "c2", "c3"] {
      is_billed = Peers.by_hand.has(("S4", id))
      expect (named else "").contains(id) == is_billed and verdict.contains(id) != is_billed
    }
  })
}

test "a mistake in any file for --by-hand stops the run, and none of them is kept" {
  with_input(() => {
    options = "--by-hand mon.json --by-hand tue.json"
    for name in ["mon.json", "tue.json"] { write_file(name, "[]") }
    expect catch_up(options) == CommandResult { stdout: "0 shipments\n" }

    add_example()
    write_input(Peers.rules, Peers.shipments)
    (good, bad) = each(("mon.json", "tue.json"), ("tue.json", "mon.json"))
    (contents, reason) = each((list_of("S9", e3), "S9"), ("[", bad))
    write_file(good, list_of("S1", e3))
    write_file(bad, contents)
    expect refusal("{options} {each("", "--dry-run")}").contains(reason)
  })
}

// ## Events that a customer has twice

test "a settled charge that the record lists is doubled, though the record agrees" {
  with_settled_charges(() => {
    Peers.records["S4"].events.push("c2")
    stdout = "S4 (acme): agrees; by hand: c1, c2; doubled: c2\n1 shipment; agrees: 1; doubled: 1\n"
    expect catch_up("--missed missed.json {each("", "--dry-run")}")
      == CommandResult { exit_code: 1, stdout }
    expect compact("missed.json") == empty_list
  })
}

test "the repair goes on, and the totals count the shipments that are doubled" {
  add_charged(has: "e1 c2 e2 c1")
  add_example()
  Peers.archived.add("S1")
  with_input(() => {
    stdout = """
      S4 (acme): agrees; sent c3, e4, e5; by hand: c1, c2; doubled: c1, c2
      S1 (acme): unfinished: can't read the record: HTTP status 410
      2 shipments; agrees: 1; unfinished: 1; doubled: 1

      """
    expect catch_up(settle("S4", "c2 c1")) == CommandResult { exit_code: 3, stdout }
  })
}

test "a record that then can't be read is doubled as it was last read" {
  add_charged(has: "e1 e2 c2")
  Peers.mishaps = [none, :lost_reply]
  fail_reads(after: 1)
  with_input(short_settle, () => {
    unread = "unfinished: can't read the record: HTTP status 500"
    expect_run(
      settle("S4", "c1 c2"),
      says: "{unread}; sent c3; by hand: c1, c2; doubled: c2; may have arrived: e4",
      exit_code: 3,
      missed: empty_list,
    )
  })
}

test "a settled charge that arrives live during the repair is doubled" {
  add_charged(has: "e1 e2")
  Peers.mishaps = [:overtaken_by(3)]
  Peers.lags["c3"] = each(Lag {}, moment)
  with_input(() => {
    expect_run(
      settle("S4", "c1 c2"),
      says: "agrees; sent c3, e4, e5; by hand: c1, c2; doubled: c2",
      exit_code: 1,
      missed: empty_list,
    )
  })
}
