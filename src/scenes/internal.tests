// Events that are for the carrier's eyes only.
import json
import server/scenarios { CommandResult, Peers, read_file, write_file }
import ../history { Event }
import ../samples { rules_of }
import ./helpers/desk {
  by_hand_file, catch_up, empty_list, expect_run, list_of, refusal, settle, short_settle,
  unseen_file, with_input, with_unseen_charge, write_histories,
}
import ./helpers/generated { Delays, Hitches, set_hitches, set_lags }
import ./helpers/shipments {
  add_example, all_five, e3, e3_not_shown, lacks, mark_internal, no_route, set_in_transit,
  two_systems,
}

with scenarios
with Peers = two_systems()

test "an internal event is neither offered by a dry run nor sent" {
  add_example()
  mark_internal("e4")
  with_input(() => {
    expect_run(
      "--dry-run",
      says: "behind: would send e1, e2, e3, e5, e6",
      exit_code: 1,
      missed: empty_list,
    )
    expect_run(says: "agrees; sent e1, e2, e3, e5, e6", exit_code: 0, missed: empty_list)
  })
}

test "if every route needs an internal event, there's no acceptable path" {
  add_example()
  mark_internal("e2 e4")
  with_input(() => {
    options = each("", "--dry-run")
    expect_run(options, says: no_route, exit_code: 1, missed: list_of("S1", e3))
    expect Peers.deliveries().is_empty()
  })
}

test "internal events that the route doesn't need change nothing" {
  add_example()
  mark_internal("e2 e4 e5")
  Peers.shipments["S1"].customer = "globex"
  Peers.rules["globex"] =
    rules_of(">created created>in_transit created>delivered in_transit>delivered")
  with_input(() => expect_run(says: "agrees; sent e1, e3, e6", exit_code: 0, missed: empty_list))
}

test "an internal event that the record lists isn't unknown, or doubled" {
  add_example()
  mark_internal("e4")
  set_in_transit(has: "e1 e2 e3 e4")
  with_input(() => {
    stdout = "S1 (acme): agrees; sent e5, e6\n1 shipment; agrees: 1\n"
    expect catch_up() == CommandResult { stdout }
  })
}

test "a record can agree without the internal event that ends the history" {
  add_example()
  mark_internal("e4")
  Peers.shipments["S1"].events.truncate(4)
  with_input(short_settle, () => {
    expect_run(says: "agrees; sent e1, e2, e3", exit_code: 0, waits: false)
  })
}

test "an internal event still gives the true status" {
  add_example()
  mark_internal("e5")
  Peers.shipments["S1"].events.truncate(5)
  set_in_transit(has: "e1 e2 e3")
  with_input(() => {
    expect_run(says: no_route, exit_code: 1, missed: empty_list)
    expect Peers.deliveries().is_empty()
  })
}

test "a plan does without both an internal event and one that was settled by hand" {
  add_example()
  mark_internal("e4")
  with_input(() => {
    says = "agrees; sent e1, e2, e5, e6; by hand: e3"
    expect_run(settle("S1", "e3"), says: says, exit_code: 0, missed: empty_list)
  })
}

test "an event that says it isn't internal is listed and delivered without the field" {
  add_example()
  events: List<Text> = [
    `{"id":"e1","kind":"label","status":"created"}`,
    `{"id":"e2","kind":"scan","status":"in_transit","details":{"depot":"Leeds"}}`,
    `{"id":"e3","kind":"charge","details":{"cents":1250}}`,
    `{"id":"e4","kind":"scan","status":"in_transit","details":{"depot":"York"}}`,
    `{"id":"e5","kind":"scan","status":"out_for_delivery"}`,
    `{"id":"e6","kind":"signature","status":"delivered"}`,
  ]

  decoded = events.map(event => json.decode<Event>(event))
  Peers.shipments["S1"].events = decoded
  set_in_transit(has: "e1 e4")
  with_input(() => {
    histories = list_of("S1", events.join(",")).replace(`"kind"`, `"internal":false,"kind"`)
    write_file("histories.json", histories)
    expect_run(says: lacks("e3"), exit_code: 1, missed: list_of("S1", events[2]))

    Peers.lose_records()
    expect_run(says: "agrees; {all_five}", exit_code: 0, missed: empty_list)
    expect Peers.bodies == events[..1] + events[2..]
  })
}

test "an internal charge blocks its shipment until its missed list is handed back" {
  add_example()
  mark_internal("e3")
  with_input(() => {
    missed = list_of("S1", `{"id":"e3","kind":"charge","internal":true}`)
    for options in ["--dry-run", ""] {
      expect_run(options, says: lacks("e3", "which is internal"), exit_code: 1, missed: missed)
    }

    expect Peers.deliveries().is_empty()

    _ = settle("S1", "e3")
    write_file("billed.json", missed)
    says = "agrees; sent e1, e4, e5, e6; by hand: e3"
    expect_run("--by-hand billed.json", says: says, exit_code: 0, missed: empty_list)

    Peers.records["S1"].events.push("e3")
    expect_run(says: "agrees; by hand: e3; doubled: e3", exit_code: 1, missed: empty_list)
  })
}

test "the field has no effect in the file for --by-hand" {
  add_example()
  with_input(() => {
    options = settle("S1", "e3")
    event = `{"id":"e3","kind":"charge","internal":` + each("true", "false") + "}"
    write_file("hand.json", list_of("S1", event))
    expect_run(
      options,
      says: "agrees; sent e1, e4, e5, e6; by hand: e3",
      exit_code: 0,
      missed: empty_list,
    )
  })
}

test "each run goes by its own histories" {
  add_example()
  mark_internal("e3 e4")
  with_input(() => {
    expect_run(says: lacks("e3", "which is internal"), exit_code: 1)
    expect read_file(unseen_file) is none and read_file(by_hand_file) is none

    mark_internal("")
    write_histories(6)
    expect_run(says: "agrees; {all_five}", exit_code: 0)
  })
}

test "a charge that's marked as internal once it was accepted isn't called missed" {
  with_unseen_charge(() => {
    mark_internal("e3")
    write_histories(6)
    expect_run(each("", "--dry-run"), says: e3_not_shown, exit_code: 3, missed: empty_list)

    Peers.lags = Map()
    expect_run(says: "agrees; sent e5, e6", exit_code: 0, missed: empty_list)
  })
}

test "a new plan does without an internal event too, whatever went wrong" (
  delays: Delays,
  hitches: Hitches,
) {
  add_example()
  mark_internal("e4")
  set_lags(delays, 1s)
  set_hitches(hitches)
  with_input(short_settle, () => {
    expect_run(says: "agrees; sent e1, e2, e3, e5, e6", exit_code: 0)
  })
}

// Returns a history of four events, whose second has this id, and this value for "internal".
fn history_with(id: Str, value: Str) -> Text {
  events: List<Text> = [
    `{"id":"e1","kind":"label","status":"created"}`,
    `{"id":"` + id + `","kind":"scan","status":"in_transit","internal":` + value + "}",
    `{"id":"e3","kind":"charge","details":{"cents":1250}}`,
    `{"id":"e4","kind":"scan","status":"delivered"}`,
  ]

  list_of("S1", events.join(","))
}

test "any other value for internal stops the run, in either file" {
  add_example()
  value = each(`"yes"`, "1", "null")
  with_input(() => {
    write_file("hand.json", list_of("S1", `{"id":"e3","kind":"charge","internal":` + value + "}"))
    expect refusal("--by-hand hand.json").contains("internal")

    write_file("histories.json", history_with("e2", value))
    for options in ["", "--dry-run"] { expect refusal(options).contains("internal") }
  })
}

test "input that has the field is checked like any other" {
  with_input(() => {
    write_file("histories.json", history_with("e2", "true").replace("acme", "initech"))
    expect refusal().contains("initech, who isn't a customer")

    write_file("histories.json", history_with("e4", "true"))
    expect refusal().contains("two events with the id e4")

    write_file("histories.json", history_with("e2", "true"))
    scan = `{"id":"e2","kind":"scan","status":"in_transit","internal":true}`
    write_file("hand.json", list_of("S1", scan))
    expect refusal("--by-hand hand.json").contains("shipment S1 has no essential event e2")

    write_file("histories.json", history_with("e2", "false"))
    write_file("taken.json", "[]")
    run = catch_up("--missed taken.json")
    expect run.exit_code == 2 and run.stdout == "" and run.stderr.contains("taken.json")
  })
}
