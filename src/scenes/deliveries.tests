// Sending events, and deliveries that go wrong.
import server/scenarios {
  Behavior, CommandResult, Peers, checkpoint, set_peer, set_peer_behavior, wait,
}
import ../fake_customers { FakeRecord, Lag, Mishap, Rebuff, for_good }
import ../samples { rules_of }
import ./helpers/desk { catch_up, expect_run, short_settle, start, stop, with_input }
import ./helpers/generated { Delays, Hitch, Seconds, set_hitches, set_lags }
import ./helpers/input_files { Settings }
import ./helpers/shipments { add_example, e3_not_shown, fail_reads, two_systems, whole_trip }

with scenarios
with Peers = two_systems()

test "each system gets the fewest events that it accepts, and a second run sends nothing" {
  Peers.add("S1", "acme", whole_trip, has: [0])
  Peers.add("S2", "globex", whole_trip)
  with_input(() => {
    stdout = """
      S1 (acme): agrees; sent e2, e3, e4, e5
      S2 (globex): agrees; sent e0, e2, e5
      2 shipments; agrees: 2

      """
    expect catch_up() == CommandResult { stdout }
    expect Peers.calls.filter(call => call.contains("S2"))
      == ["read S2", "send S2 e0", "send S2 e2", "send S2 e5", "read S2"]
    expect Peers.records["S2"] == FakeRecord { status: "delivered", events: ["e0", "e2", "e5"] }

    expect catch_up().stdout == "S1 (acme): agrees\nS2 (globex): agrees\n2 shipments; agrees: 2\n"
    expect Peers.deliveries().size == 7
  })
}

test "a shipment with no acceptable path is sent nothing, not even its charge" {
  Peers.add("S1", "acme", "made $ moving delivered", has: [0])
  with_input(() => {
    expect catch_up().exit_code == 1
    expect Peers.calls == ["read S1"]
  })
}

test "when a system is stricter than the desk thinks, nothing follows its refusal" {
  Peers.add("S1", "acme", "made moving out delivered $")
  with_input(() => {
    Peers.rules["acme"] = rules_of(">made made>moving")
    run = catch_up()
    expect run.exit_code == 3
    expect run.stdout.lines()[0]
      == "S1 (acme): unfinished: the system refused e2: HTTP status 409; sent e0, e1"
    expect Peers.deliveries() == ["send S1 e0", "send S1 e1", "send S1 e2", "send S1 e2"]
  })
}

// ## Deliveries that go wrong

test "a charge whose reply is lost is found in the record, and isn't sent again" {
  Peers.add("S1", "acme", "made $ moving", has: [0])
  Peers.mishaps = [each(Mishap.lost_reply, Mishap.error_after_accepting)]
  with_input(() => {
    expect catch_up().stdout.lines()[0] == "S1 (acme): agrees; sent e1, e2"
    expect Peers.calls == ["read S1", "send S1 e1", "read S1", "send S1 e2", "read S1"]
  })
}

test "a charge that never arrived is sent again, once the record shows that" {
  Peers.add("S1", "acme", "made $ moving", has: [0])
  Peers.mishaps = [:lost_request]
  with_input(() => {
    expect catch_up().stdout.lines()[0] == "S1 (acme): agrees; sent e1, e2"
    expect Peers.calls
      == ["read S1", "send S1 e1", "read S1", "send S1 e1", "send S1 e2", "read S1"]
  })
}

test "a charge that takes effect well after its error isn't sent again" {
  Peers.add("S1", "acme", "made $", has: [0])
  (settings, delay) = each((Settings {}, 29s), (Settings { settle_seconds: 120 }, 119s))
  with_input(settings, () => {
    set_peer_behavior("acme", Behavior { path: "/shipments/S1/events", response: :late(delay) })
    expect catch_up().stdout.lines()[0] == "S1 (acme): agrees; sent e1"
    expect Peers.calls == ["read S1", "send S1 e1", "read S1"]
  })
}

test "an event is tried four times, and the last try is looked for too" {
  Peers.add("S1", "acme", "made $", has: [0])
  last = each(Mishap.lost_request, Mishap.lost_reply)
  Peers.mishaps = [:lost_request, :lost_request, :lost_request, last]
  with_input(() => {
    expect catch_up().exit_code == if last is :lost_reply { 0 } else { 3 }
    expect Peers.calls.count(call => call == "send S1 e1") == 4 and Peers.calls.last() == "read S1"
  })
}

test "a shipment that's making progress isn't given up on" {
  Peers.add("S1", "acme", whole_trip)
  Peers.mishaps = List.filled(5, some(Mishap.lost_reply))
  with_input(() => {
    expect catch_up().stdout.lines()[0] == "S1 (acme): agrees; sent e0, e2, e3, e4, e5"
  })
}

test "a busy system gets the time that it asks for" {
  Peers.add("S1", "acme", "made")
  Peers.mishaps = [:busy(200)]
  with_input(() => {
    began = Clock.now()
    expect catch_up().exit_code == 0 and Clock.now() - began >= 200s
  })
}

test "a system that asks for a day is left for another run" {
  Peers.add("S1", "acme", "made")
  Peers.mishaps = [:busy(86_400)]
  with_input(() => {
    began = Clock.now()
    expect catch_up().stdout.lines()[0]
      == "S1 (acme): unfinished: can't deliver e0: HTTP status 429"
    expect Clock.now() - began < 1m and Peers.calls == ["read S1", "send S1 e0", "read S1"]
  })
}

test "a wait of five minutes is the longest that's obeyed" {
  Peers.add("S1", "acme", "made")
  (seconds, exit_code) = each((300, 0), (301, 3))
  Peers.mishaps = [:busy(seconds)]
  with_input(() => { expect catch_up().exit_code == exit_code })
}

test "a read or an uncertain delivery that's asked to wait longer isn't tried again" {
  Peers.add("S1", "acme", "made")
  with_input(() => {
    path = each("/shipments/S1", "/shipments/S1/events")
    headers: List<(Text, Text)> = [("retry-after", "301")]
    set_peer_behavior("acme", Behavior { path, response: :status(502), headers })
    began = Clock.now()
    since = checkpoint()
    expect catch_up().exit_code == 3 and Clock.now() - began < 1m
    expect since.outgoing_calls(if path.ends_with("events") { "POST" } else { "GET" }).size == 1
  })
}

test "a delivery's Retry-After is obeyed after a refusal or an error too" {
  Peers.add("S1", "acme", "made")
  with_input(() => {
    rebuff = Behavior {
      path: "/shipments/S1/events",
      response: :status(each(403, 502)),
      headers: [("retry-after", "120")],
    }

    set_peer_behavior("acme", rebuff)
    since = checkpoint()
    _run = start()
    wait(119s)
    expect since.outgoing_calls("POST").size == 1
    wait(2s)
    expect since.outgoing_calls("POST").size == 2
  })
}

// An answer that only says "not now". There are too few for a repair to give up.
type Delay = Int where 0 <= it <= 300
type ServerError = Int where 500 <= it <= 599
type NotNow = too_many_requests | request_timeout | server_error(ServerError)
type NotNows = [(NotNow, Delay)?; 8] where it.count(answer => answer is not none) <= 3

table status_of(answer: NotNow) -> Int {
  :too_many_requests    => 429
  :request_timeout      => 408
  :server_error(status) => status
}

// The fake checks at each call that the wait it asked for is over.
test "whichever calls are asked to wait, they do, and the repair is finished" (answers: NotNows) {
  Peers.add("S1", "acme", "made $ moving")
  Peers.rebuffs = answers.map(answer => answer.map(((kind, seconds)) => {
    Rebuff { status: status_of(kind), retry_after_seconds: seconds }
  }))

  with_input(() => {
    run = start()
    expect run.wait_for_exit(20m) == 0
    expect Peers.records["S1"].events == ["e0", "e1", "e2"]
  })
}

test "when a live notification gets there first, the rest is planned from there" {
  Peers.add("S1", "acme", "made moving moving out delivered", has: [0, 1])
  Peers.mishaps = [:overtaken_by(3)]
  with_input(() => {
    expect catch_up().stdout.lines()[0] == "S1 (acme): agrees; sent e4"
    expect Peers.records["S1"].events == ["e0", "e1", "e3", "e4"]
  })
}

test "whatever fails, every charge still arrives once" {
  Peers.add("S1", "acme", whole_trip, has: [0])
  Peers.add("S2", "globex", "made $ moving $ delivered")
  with_input(() => {
    run = simulate(() => catch_up())
    if run.exit_code != 0 { expect catch_up().exit_code == 0 }
    wait(1m)
    expect Peers.records["S1"].events == ["e0", "e2", "e3", "e4", "e5"]
    expect Peers.records["S2"].events == ["e0", "e1", "e3", "e4"]
  })
}

// ## Deliveries that are still uncertain when a repair ends

test "a charge whose reply is lost is named if the record then can't be read" {
  add_example()
  Peers.mishaps = [none, :lost_reply]
  fail_reads(after: 1)
  with_input(short_settle, () => {
    expect_run(
      says: "unfinished: can't read the record: HTTP status 500; sent e1; may have arrived: e3",
      exit_code: 3,
    )
  })
}

test "Ctrl-C during the wait after a delivery names it, unless it had no effect" {
  add_example()
  (mishap, ending) = each((Mishap.lost_reply, "; may have arrived: e3"), (Mishap.busy(30), ""))
  Peers.mishaps = [none, mishap]
  with_input(() => {
    run = start()
    stop(run, :int, after: 5s)
    expect run.exit_code() == 130
    expect run.stdout().lines()[0]
      == "S1 (acme): unfinished: the run was interrupted; sent e1{ending}"
  })
}

test "an uncertain event is sent if a record that lags lists it, and may have arrived if not" {
  add_example()
  (listing, ending) = each((0s, ", e4"), (for_good, "; may have arrived: e4"))
  Peers.lags["e3"] = Lag { listing: for_good }
  Peers.lags["e4"] = Lag { listing }
  Peers.mishaps = [none, none, :lost_reply]
  with_input(short_settle, () => {
    expect_run(says: "{e3_not_shown}; sent e1, e3{ending}", exit_code: 3)
  })
}

test "an event that a read has settled isn't named when a later read fails" {
  add_example()
  (mishap, sent) = each((Mishap.lost_reply, "e1, e3"), (Mishap.lost_request, "e1"))
  Peers.mishaps = [none, mishap, :busy(1)]
  fail_reads(after: 2)
  with_input(short_settle, () => {
    expect_run(
      says: "unfinished: can't read the record: HTTP status 500; sent {sent}",
      exit_code: 3,
    )
  })
}

type Tick = Int where 0 <= it <= 30

test "however a repair ends, its line names every event that arrived" (
  hitches: [Hitch; 4],
  delays: Delays,
  working_reads: Seconds?,
  stopped_after: Tick?,
) {
  add_example()
  set_lags(delays, unit: 1s)
  set_hitches(hitches)
  if working_reads is some(count) { fail_reads(after: count + 1) }
  with_input(short_settle, () => {
    set_peer("acme", :slow(400ms))
    run = start()
    stop(run, :int, after: stopped_after.map(ticks => 300ms * (ticks + 1)) else 10m)
    wait(1m)

    report = run.stdout().lines()[0]
    (certain, uncertain) = report.cut_text("; may have arrived: ")
    sent = (certain.cut_text("; sent ").1 else "").replace(",", "").words().map(id => "{id}")
    arrived = Peers.arrived("S1")
    expect sent.all(id => arrived.has(id) and uncertain != id)
    expect arrived.all(id => sent.has(id) or uncertain == id)
    expect uncertain is none or report.starts_with("S1 (acme): unfinished")
  })
}
