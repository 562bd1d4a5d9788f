// The list of the essential events that are left for the desk to settle.
import json
import server/scenarios {
  Behavior, CommandResult, Peers, read_file, remove_file, set_peer, set_peer_behavior, wait,
  write_file,
}
import ../fake_customers { FakeRecord, Lag, for_good }
import ../history { Event }
import ./helpers/desk {
  catch_up, compact, empty_list, expect_run, list_of, missed_ids, settle, short_settle, start, stop,
  with_input, write_histories,
}
import ./helpers/generated { Errand, Hitches, Seconds, Step, carry_out, rules_without, set_hitches }
import ./helpers/input_files { write_input }
import ./helpers/shipments {
  add_charged, add_example, all_five, c1, c2, e3_not_shown, lacks, mark_internal, no_route,
  set_in_transit, two_systems,
}

with scenarios
with Peers = two_systems()

// What the list should have for S1, by the table in README.md.
fn plain_missed(line: Str) -> List<Text> {
  has = Peers.arrived("S1")
  events = copy Peers.shipments["S1"].events
  var lacking = List<Text>(), overtaken = List<Text>(), blocking = List<Text>()
  for at, event in events {
    if (event.kind == "charge" or event.kind == "held")
        and not has.has(event.id)
        and not Peers.by_hand.has(("S1", event.id)) {
      lacking.push(event.id)
      if events[at + 1..].any(later => has.has(later.id)) { overtaken.push(event.id) }
      is_too_early = not Peers.records.has("S1") and events[..at + 1].all(own => own.status is none)
      if event.is_internal or is_too_early { blocking.push(event.id) }
    }
  }

  if not line.contains("no acceptable path") { return [] }
  if line.contains("already has a later one") { return overtaken }
  if blocking.is_empty() { lacking } else { blocking }
}

test "every overtaken charge is listed whole, by a dry run or a repair" {
  add_charged()
  with_input(() => {
    for options in ["--dry-run", ""] {
      expect_run(options, says: lacks("c1"), exit_code: 1, missed: list_of("S4", "{c1},{c2}"))
    }

    expect Peers.deliveries().is_empty()
  })
}

test "the list keeps the order of the histories, and only has shipments that missed something" {
  Peers.add("S9", "acme", "made $ delivered $", has: [0, 1])
  Peers.add("S8", "acme", "made $")
  Peers.add("S7", "acme", "made delivered")
  Peers.add("S6", "globex", "made $ moving $", has: [0, 2])
  with_input(() => {
    expect catch_up("--missed missed.json {each("", "--dry-run")}").exit_code == 1
    expect compact("missed.json")
      == `[{"id":"S9","customer":"acme","events":[{"id":"e3","kind":"charge"}]},`
        + `{"id":"S6","customer":"globex","events":[{"id":"e1","kind":"charge"}]}]`
  })
}

test "a missed event's details keep their numbers and their text" {
  Peers.add("S1", "acme", "made $ moving", has: [0, 2])
  details = `{ "sum" : 12.50, "ref": [ 12345678901234567890, { } ], "note": "a, \"b\": {c}\\" }`
  raw = json.decode<json.RawJson>(details)
  Peers.shipments["S1"].events[1].details = raw
  with_input(() => {
    expect catch_up("--missed missed.json").exit_code == 1
    listed = history.parse(read_file("missed.json") else panic("it was just written"))
    kept = listed[0].events[0].details else panic("the details were lost")
    expect kept.text().words().list().join("") == details.words().list().join("")
    expect kept.text().contains(`"a, \"b\": {c}\\"`)
  })
}

test "neither an accepted charge nor one of a record that knows too much is listed" {
  add_example()
  Peers.lags["e3"] = Lag { listing: for_good }
  add_charged(has: "e1 e2 e3 zz")
  with_input(short_settle, () => {
    expect_run(says: "{e3_not_shown}; {all_five}", exit_code: 3, missed: empty_list)
    for options in ["", "--dry-run"] {
      expect_run(options, says: e3_not_shown, exit_code: 3, missed: empty_list)
    }

    expect catch_up().stdout.lines()[1]
      == "S4 (acme): no acceptable path: the record has event zz, which isn't in the history"
  })
}

test "a charge that the run has seen in the record isn't listed if its last read lacks it" {
  Peers.add("S1", "acme", "made $ moving", has: [0, 1])
  without_charge = FakeRecord { status: "moving", events: ["e0", "e2"] }
  Peers.stale_replies = [Peers.records["S1"]] + List.filled(20, without_charge)
  with_input(short_settle, () => {
    expect_run(says: "{lacks("e1")}; sent e2", exit_code: 1, missed: empty_list)
    expect_run(
      says: lacks("e1"),
      exit_code: 1,
      missed: list_of("S1", `{"id":"e1","kind":"charge"}`),
    )
  })
}

test "the list is written after Ctrl-C too" {
  add_charged()
  add_example()
  with_input(() => {
    set_peer_behavior("acme", Behavior { path: "/shipments/S1", response: :stall })
    run = start("{each("", "--dry-run")} --missed missed.json")
    wait(1s)
    expect read_file("missed.json") is none
    stop(run, :int)
    expect run.exit_code() == 130 and compact("missed.json") == list_of("S4", "{c1},{c2}")
  })
}

test "no run starts if the list's file exists, even as an input" {
  with_input(() => {
    expect catch_up("--dry-run --missed missed.json") == CommandResult { stdout: "0 shipments\n" }
    expect compact("missed.json") == empty_list

    if each(true, false) { add_charged() }
    write_input(Peers.rules, Peers.shipments)
    path = each("missed.json", "histories.json")
    contents = read_file(path)
    run = catch_up("--missed {path}")
    expect run.exit_code == 2 and run.stdout == "" and run.stderr.contains(path)
    expect read_file(path) == contents and Peers.calls.is_empty()
  })
}

test "if the list can't be written, the run says so, and still gives its report" {
  add_charged()
  with_input(() => {
    run = catch_up("--missed nowhere/missed.json {each("", "--dry-run")}")
    expect run.exit_code == 3 and run.stderr.contains("nowhere/missed.json")
    expect run.stdout == "S4 (acme): {lacks("c1")}\n1 shipment; no acceptable path: 1\n"
  })
}

test "a file that appears during the run isn't replaced by the list" {
  add_charged()
  with_input(() => {
    set_peer("acme", :slow(2s))
    run = start("--missed missed.json")
    wait(1s)
    write_file("missed.json", "billed")
    if each(true, false) { run.signal(:int) }
    expect run.wait_for_exit(1m) == 3 and run.stdout().lines().size == 2
    expect run.stderr().contains("missed.json") and read_file("missed.json") == "billed"
  })
}

// ## Charges that can never be sent

const internal_c1 = `{"id":"c1","kind":"charge","internal":true}`
const c0 = `{"id":"c0","kind":"charge"}`

fn add_internal_c1() {
  Peers.shipments["S1"].events.push(Event { id: "c1", kind: "charge", is_internal: true })
}

test "an internal charge that blocks a shipment is named, and only it is listed" {
  add_example()
  add_internal_c1()
  if each(true, false) {
    Peers.records["S1"] = FakeRecord { status: "delivered", events: ["e1", "e3", "e4", "e5", "e6"] }
  }

  with_input(() => {
    says = lacks("c1", "which is internal")
    expect_run(each("", "--dry-run"), says: says, exit_code: 1, missed: list_of("S1", internal_c1))
    expect Peers.deliveries().is_empty()

    Peers.lose_records()
    expect_run(
      settle("S1", "c1"),
      says: "agrees; {all_five}; by hand: c1",
      exit_code: 0,
      missed: empty_list,
    )
  })
}

test "a charge that comes before any status is named, unless there's a record" {
  add_example()
  Peers.shipments["S1"].events.insert(0, Event { id: "c0", kind: "charge" })
  add_internal_c1()
  options = each("", "--dry-run")
  with_input(() => {
    says = lacks("c0", "which comes before any status")
    expect_run(options, says: says, exit_code: 1, missed: list_of("S1", "{c0},{internal_c1}"))

    set_in_transit(has: "e1 e2")
    expect_run(options, says: lacks("c0"), exit_code: 1, missed: list_of("S1", c0))

    // A record that lists no event can still be sent c0.
    set_in_transit(has: "")
    internal = lacks("c1", "which is internal")
    expect_run(options, says: internal, exit_code: 1, missed: list_of("S1", internal_c1))
  })
}

test "a charge that's internal and before any status is called internal" {
  Peers.add("S1", "acme", "$! $ made $")
  with_input(() => {
    expect_run("--missed missed.json", says: lacks("e0", "which is internal"), exit_code: 1)
    expect missed_ids() == ["e0", "e1"]
  })
}

test "the line names the earliest charge that can never be sent, and the list has just those" (
  steps: [(Step, Bool); 4],
  forbidden: [(Step, Step); 2],
  has_record: Bool,
) {
  Peers.rules["acme"] = rules_without(forbidden)
  words = steps.map(((step, is_internal)) => if is_internal { "{step.word}!" } else { step.word })
  Peers.add("S1", "acme", "$ " + words.join(" "))
  if has_record {
    Peers.records["S1"] = FakeRecord { status: "moving", events: [] }
  }

  with_input(() => {
    options = settle("S1", each("", "e0"))
    line = catch_up("--dry-run --missed missed.json {options}").stdout.lines()[0]
    missed = missed_ids()
    expect missed == plain_missed(line)

    first = missed.first() else return
    events = copy Peers.shipments["S1"].events
    at = events.find_where(event => event.id == first) else panic("it's in the history")
    if events[at].is_internal {
      expect line.contains(lacks(first, "which is internal"))
    } else if not has_record and events[..at + 1].all(event => event.status is none) {
      expect line.contains(lacks(first, "which comes before any status"))
    } else {
      expect line.contains(no_route)
    }
  })
}

// ## Rounds of listing and settling

// `hands_back` chooses among the events of the last list.
data Round { hands_back: [Bool; 6], is_record_lost: Bool, is_dry_run: Bool }
type Position = Int where 0 <= it <= 6

// The fake checks at each call that nothing settled or internal arrives, and that only a settled
// essential event is skipped.
test "whatever part of each list is handed back, the next has just what's still missed" (
  steps: [(Step, Bool); 6],
  forbidden: [(Step, Step); 2],
  internal_at: [Position; 2],
  rounds: [Round; 4],
) {
  Peers.rules["acme"] = rules_without(forbidden)
  var has: List<Size> = [0]
  for at, (_, has_arrived) in steps {
    if has_arrived { has.push(at + 1) }
  }

  Peers.add("S1", "acme", "moving " + steps.map(((step, _)) => step.word).join(" "), has)
  if each(true, false) { mark_internal(internal_at.map(at => "e{at}").join(" ")) }
  with_input(() => {
    var missed = List<Text>()
    for round in rounds {
      if round.is_record_lost { Peers.lose_records() }

      var given = ""
      for at, id in missed {
        if round.hands_back[at] { given.add("{id} ") }
      }

      kept = copy Peers.by_hand
      options = settle("S1", given) + if round.is_dry_run { " --dry-run" } else { "" }
      remove_file("missed.json")
      line = catch_up("--missed missed.json {options}").stdout.lines()[0]
      missed = missed_ids()
      expect missed == plain_missed(line) and not line.contains("unfinished")

      settled = Peers.shipments["S1"].events
        .map(event => "{event.id}")
        .filter(id => Peers.by_hand.has(("S1", id)))
      expect (line.cut_text("; by hand: ").1 else "") == settled.join(", ")
      if round.is_dry_run { Peers.by_hand = kept }
    }
  })
}

test "if every list is handed back, each charge ends up in the record or settled, and not both" (
  delays: [Seconds; 3],
  hitches: Hitches,
  has: [Bool; 3],
  errands: [Errand; 3],
) {
  add_charged(
    has: "e1 e2 {if has[0] { "c1" } else { "" }} {if has[1] { "c2" } else { "" }} {if has[2] { "e3" } else { "" }}"
  )
  Peers.add("S2", "acme", "")
  for at, seconds in delays { Peers.lags["c{at + 1}"] = Lag { listing: 1s * seconds } }
  set_hitches(hitches)
  with_input(short_settle, () => {
    var options = ""
    for errand in errands[..] + [Errand.repair, Errand.repair] {
      write_histories(8)
      remove_file("missed.json")
      if carry_out(errand, "--missed missed.json {options}").is_empty() { continue }
      options = settle("S4", missed_ids().join(" "))
    }

    for id in ["c1", "c2", "c3"] {
      expect Peers.records["S4"].events.has(id) != Peers.by_hand.has(("S4", id))
    }
  })
}
