// Systems that limit their calls.
import format { Flat }
import json
import sim
import server/scenarios { Checkpoint, Peers, checkpoint, set_peer, wait, write_file }
import ../fake_customers { Limit }
import ./helpers/desk { catch_up, expect_run, short_settle, start, with_input }
import ./helpers/generated { Delays, Hitches, Parallel, set_hitches, set_lags }
import ./helpers/input_files { Entry, Settings, listed_customers, set_pace, write_customers }
import ./helpers/shipments { add_example, all_five, two_systems, whole_trip }

with scenarios
with Peers = two_systems()

fn expect_pace(since: Checkpoint, customer: Str, calls_per_second: Int) {
  calls = since.outgoing_calls("GET") + since.outgoing_calls("POST")
  times = calls.filter(call => call.peer == customer).map(call => call.at).sorted()
  expect times.size > 1
  for at in 1..times.size { expect times[at] - times[at - 1] >= 1000 / calls_per_second }
}

test "a system that wants a gap between calls is repaired" {
  add_example()
  Peers.limits["acme"] = Limit { calls: 1, per: 100ms }
  with_input(() => {
    set_pace("acme", 5)
    expect_run(says: "agrees; {all_five}", exit_code: 0)
    expect Peers.over_limit == 0
  })
}

test "waiting for a turn uses up no try or time limit, and doesn't slow another customer" {
  for number in 1..=20 { add_example("A{number}") }
  Peers.add("G", "globex", whole_trip)
  Peers.limits["acme"] = Limit { calls: 10, per: 1s }
  with_input(Settings { max_parallel: 20, timeout_seconds: 1 }, () => {
    set_pace("acme", 8)
    run = start()
    wait(1s)
    expect Peers.calls.count(call => call.contains(" G")) == 5

    // Each of acme's shipments takes seven calls, so they need 17.5 seconds and a small margin.
    expect run.wait_for_exit(18s) == 0 and Peers.over_limit == 0
    expect run.stdout().lines().last() == "21 shipments; agrees: 21"
  })
}

type Rate = Int where 1 <= it <= 20

test "whatever a run does, no customer is called faster than its pace" (
  rates: (Rate, Rate),
  max_parallel: Parallel,
  delays: Delays,
  hitches: Hitches,
  read_errors: [Bool; 3],
  is_dry_run: Bool,
) {
  for number in 0..3 {
    add_example("A{number}")
    Peers.add("G{number}", "globex", whole_trip)
  }

  set_lags(delays, unit: 1s)
  set_hitches(hitches)
  Peers.read_errors = read_errors.map(is_error => is_error)
  with_input(Settings { ..short_settle, max_parallel }, () => {
    paces = [("acme", rates.0), ("globex", rates.1)]
    for (name, rate) in paces { set_pace(name, rate) }
    since = checkpoint()
    run = start(if is_dry_run { "--dry-run" } else { "" })
    expect run.wait_for_exit(10m) == if is_dry_run { 1 } else { 0 }
    for (name, rate) in paces { expect_pace(since, name, rate) }
  })
}

test "a read whose connection closes isn't sent again without a turn" {
  Peers.add("S1", "acme", "made")
  with_input(() => {
    set_pace("acme", 1)
    since = checkpoint()
    run = start()
    wait(1500ms)
    set_peer("acme", :drop)
    wait(1s)
    set_peer("acme", :ok)
    expect run.wait_for_exit(1m) == 0
    expect_pace(since, "acme", 1)
  })
}

test "in any order of tasks, shipments that wait for turns keep to the pace" {
  for number in 0..6 { Peers.add("S{number}", "acme", "made $") }
  with_input(() => {
    set_pace("acme", 4)
    since = checkpoint()
    run = simulate(only: [], () => {
      sim.set_max_delay(1ms)  // A call that's held up on its way arrives closer to the next.
      catch_up()
    })

    expect run.exit_code == 0
    expect_pace(since, "acme", 4)
  })
}

test "Ctrl-C ends the wait for a turn, and the call isn't made" {
  add_example()
  (after, ending) = each((500ms, ""), (5500ms, "; {all_five}"))
  with_input(() => {
    set_pace("acme", 1)
    run = start()
    wait(after)
    calls = Peers.calls.size
    run.signal(:int)
    expect run.wait_for_exit(200ms) == 130 and Peers.calls.size == calls
    expect run.stdout().lines()[0] == "S1 (acme): unfinished: the run was interrupted{ending}"
  })
}

test "a Retry-After only holds up its own shipment, with a pace too" {
  for id in ["S1", "S2"] { Peers.add(id, "acme", "made") }
  Peers.mishaps = [:busy(60)]
  with_input(() => {
    set_pace("acme", 10)
    run = start()
    wait(1s)
    expect Peers.records.has("S2") and run.wait_for_exit(1m) == 0
  })
}

test "however many customers wait for turns, they don't keep another waiting" {
  for number in 0..70 { Peers.add("S{number}", "acme", "made") }
  with_input(() => {
    // The fake takes them all for acme, whose address they share. Only the last has no pace.
    acme = copy listed_customers()[0]
    var customers = List<Entry>(), shipments = Peers.shipments.values()
    for number, edit shipment in shipments {
      shipment.customer = "C{number}"
      settings = Settings { calls_per_second: if number < 69 { 1 } else { none } }
      customers.push(Entry { ..acme, name: "C{number}", settings: Flat(settings) })
    }

    write_customers(customers)
    write_file("histories.json", json.encode(shipments))
    run = start()
    wait(500ms)
    expect Peers.records.keys() == ["S69"] and run.wait_for_exit(2s) == 0
  })
}
