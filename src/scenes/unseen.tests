// Accepted events that a later run can't see yet.
import server/scenarios {
  Peers, read_file, remove_file, set_disk_fault, set_peer, wait, write_file,
}
import ../fake_customers { Lag, for_good }
import ../samples { rules_of }
import ./helpers/desk {
  catch_up, expect_run, mark_file, missed_ids, short_settle, start, stop, unseen_file, with_input,
  with_unseen_charge, write_histories,
}
import ./helpers/generated { Delays, Errand, LeftOut, carry_out, set_lags }
import ./helpers/input_files { Settings, write_input }
import ./helpers/shipments { add_example, all_five, e3_not_shown, two_systems }

with scenarios
with Peers = two_systems()

test "an accepted charge isn't sent again by a later run, and is forgotten once it shows" {
  add_example()
  Peers.lags["e3"] = Lag { listing: for_good }
  with_input(() => {
    write_histories(3)
    expect_run(says: "{e3_not_shown}; sent e1, e2, e3", exit_code: 3)

    write_file("histories.json", "[]")
    expect catch_up().exit_code == 0

    write_histories(3)
    for options in ["", "--dry-run"] { expect_run(options, says: e3_not_shown, exit_code: 3) }
    expect Peers.deliveries().size == 3

    Peers.lags = Map()
    write_histories(6)
    expect_run(says: "agrees; sent e5, e6", exit_code: 0)

    Peers.lose_records()
    expect_run(says: "agrees; {all_five}", exit_code: 0)
  })
}

test "an accepted charge isn't called missed by a later run" {
  add_example()
  Peers.lags["e3"] = Lag { listing: for_good }
  with_input(short_settle, () => {
    expect_run(says: "{e3_not_shown}; {all_five}", exit_code: 3)
    expect_run(each("", "--dry-run"), says: e3_not_shown, exit_code: 3)
    expect Peers.deliveries().size == 5
  })
}

test "a dry run that sees the charge changes no file" {
  with_unseen_charge(() => {
    saved = read_file(unseen_file)
    Peers.lags = Map()
    expect_run("--dry-run", says: "agrees", exit_code: 0)
    expect saved is not none and read_file(unseen_file) == saved
  })
}

test "another shipment, or the same id at another customer, isn't held up by the charge" {
  with_unseen_charge(() => {
    (id, customer) = each(("S2", "acme"), ("S1", "globex"))
    Peers.rules[customer] = rules_of(">made")
    Peers.shipments = Map()
    Peers.lose_records()
    Peers.lags = Map()
    Peers.add(id, customer, "made $ $ $")
    write_histories(4)
    expect catch_up().stdout.lines()[0] == "{id} ({customer}): agrees; sent e0, e1, e2, e3"
    expect read_file(unseen_file)?.contains("e3") == true
  })
}

test "a history that lacks the charge doesn't make a run forget it, or send what may be older" {
  with_unseen_charge(() => {
    write_histories(2)
    expect_run(says: "agrees", exit_code: 0)

    var shipments = copy Peers.shipments
    _ = shipments["S1"].events.remove(2)
    write_input(Peers.rules, shipments, short_settle)
    expect_run(says: e3_not_shown, exit_code: 3)
  })
}

test "a run that doesn't get as far as the shipment still remembers its charge" {
  with_unseen_charge(() => {
    for number in 0..20 { Peers.add("A{number}", "acme", "made") }
    var shipments = Peers.shipments.filter((id, _) => id != "S1")
    shipments["S1"] = Peers.shipments["S1"]
    write_input(Peers.rules, shipments, Settings { ..short_settle, max_parallel: 1 })
    set_peer("acme", :down)
    run = start()
    if each(true, false) {
      stop(run, each(:int, :kill), after: 5s)
    } else {
      expect run.wait_for_exit(10m) == 3 and run.stdout().contains("not tried")
    }

    set_peer("acme", :ok)
    write_histories(3)
    expect_run(says: e3_not_shown, exit_code: 3)
  })
}

test "a run that's stopped by Ctrl-C remembers what was accepted" {
  add_example()
  Peers.lags["e3"] = Lag { listing: for_good }
  with_input(() => {
    write_histories(3)
    stop(start(), each(:int, :term), after: 1s)
    expect_run(says: e3_not_shown, exit_code: 3)
  })
}

test "a shipment is forgotten by removing its entry, as README.md says" {
  with_unseen_charge(() => {
    saved = read_file(unseen_file) else panic("the charge is remembered")
    expect saved.words().list().join("") == `{"customers":{"acme":{"S1":["e3"]}}}`

    write_file(unseen_file, `{"customers":{"acme":{}}}`)
    Peers.records["S1"].events = ["e1", "e2"]
    Peers.lags = Map()
    expect_run(says: "agrees; sent e3", exit_code: 0)
  })
}

test "if what's unseen can't be saved, the run says so, and the next one waits" {
  add_example()
  Peers.lags["e4"] = Lag { listing: for_good }
  with_input(() => {
    set_peer("acme", :slow(1s))
    run = start()
    wait(2s)
    set_disk_fault(:full)
    expect run.wait_for_exit(1m) == 3 and run.stderr().starts_with("catch-up: can't save ")
    expect run.stdout() == "S1 (acme): agrees; {all_five}\n1 shipment; agrees: 1\n"
    expect read_file(mark_file) == "30\n"
  })
}

// The fake checks at each call that nothing arrives twice, or out of order.
test "whatever runs follow, an accepted event isn't sent again or called missed" (
  delays: Delays,
  errands: [(Errand, LeftOut); 4],
) {
  add_example()
  Peers.add("S2", "acme", "")
  set_lags(delays, unit: 10s)
  with_input(() => {
    for (errand, left_out) in errands {
      write_histories(6 - left_out)
      remove_file("missed.json")
      report = carry_out(errand, "--missed missed.json")
      expect not report.contains("lacks essential event")

      arrived = Peers.arrived("S1")
      expect report.is_empty() or not missed_ids().any(id => arrived.has(id))
    }

    // Once the record has caught up, what's remembered doesn't stand in the way.
    Peers.lags = Map()
    write_histories(6)
    expect carry_out(:repair).starts_with("S1 (acme): agrees")
    expect Peers.records["S1"].events.count(id => id == "e3") == 1
  })
}
