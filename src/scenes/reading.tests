// Reading the records, and what a dry run says of them.
import server/scenarios {
  Behavior, CommandResult, Peers, checkpoint, set_peer, set_peer_behavior, wait,
}
import ../fake_customers { FakeRecord, Rebuff }
import ./helpers/desk { catch_up, start, stop, with_input }
import ./helpers/input_files { Settings }
import ./helpers/shipments { two_systems, whole_trip }

with scenarios
with Peers = two_systems()

test "a dry run reports what each shipment needs, and sends nothing" {
  Peers.add("S1", "acme", whole_trip, has: [0])
  Peers.add("S2", "globex", whole_trip)
  Peers.add("S3", "globex", whole_trip, has: [0, 2, 5])
  Peers.add("S4", "acme", whole_trip, has: [0, 1, 4])
  Peers.add("S5", "acme", "made delivered", has: [0])
  with_input(() => {
    stdout = """
      S1 (acme): behind: would send e2, e3, e4, e5
      S2 (globex): behind: would send e0, e2, e5
      S3 (globex): agrees
      S4 (acme): no acceptable path: the record lacks essential event e2, and already has a later one
      S5 (acme): no acceptable path: the allowed changes don't lead from the record's status to the true one
      5 shipments; agrees: 1; behind: 2; no acceptable path: 2

      """
    expect catch_up("--dry-run") == CommandResult { exit_code: 1, stdout }
    expect Peers.calls.all(call => call.starts_with("read"))
  })
}

test "a dry run doesn't guess at a record that it can't read, or that's newer than the history" {
  for id in ["S1", "S2"] { Peers.add(id, "acme", "made $", has: [0]) }
  Peers.archived.add("S1")
  Peers.records["S2"].events.push("e9")
  with_input(() => {
    stdout = """
      S1 (acme): unfinished: can't read the record: HTTP status 410
      S2 (acme): no acceptable path: the record has event e9, which isn't in the history
      2 shipments; no acceptable path: 1; unfinished: 1

      """
    expect catch_up("--dry-run") == CommandResult { exit_code: 3, stdout }
  })
}

test "a reply that isn't a record isn't taken for an empty one" {
  Peers.add("S1", "acme", whole_trip, has: [0])
  with_input(() => {
    set_peer_behavior(
      "acme",
      each(
        Behavior { body: "<html>" },
        Behavior { body: `{"status": "made"}` },
        Behavior { body: `{"events": []}` },
        Behavior { response: :status(401) },
        Behavior { response: :status(410) },
        Behavior { response: :status(500) },
        Behavior { response: :stall },
      ),
    )
    run = catch_up()
    expect run.exit_code == 3 and run.stderr == ""
    expect run.stdout.starts_with("S1 (acme): unfinished: can't read the record: ")
  })
}

test "a system can't add a line to the report" {
  Peers.add("S1", "acme", whole_trip)
  Peers.records["S1"] = FakeRecord { status: "made", events: ["x\nS2 (acme): agrees"] }
  with_input(() => { expect catch_up().stdout.lines().size == 2 })
}

test "a customer's token is sent with its calls, and isn't logged" {
  Peers.add("S1", "acme", "made", has: [0])
  with_input(Settings { token: "placeholder" }, () => {
    since = checkpoint()
    expect catch_up().exit_code == 0
    expect since.outgoing_calls("GET")[0].header("authorization") == "Bearer placeholder"
    expect not since.was_logged("placeholder")
  })
}

// ## Trying again

test "a read is tried four times" {
  Peers.add("S1", "acme", "made")
  with_input(() => {
    set_peer("acme", :status(500))
    since = checkpoint()
    expect catch_up().exit_code == 3 and since.outgoing_calls("GET").size == 4
  })
}

test "a read is tried again after a gateway's own kind of error" {
  Peers.add("S1", "acme", "made")
  with_input(() => {
    set_peer("acme", :status(522))
    since = checkpoint()
    expect catch_up().exit_code == 3 and since.outgoing_calls("GET").size == 4
  })
}

test "a system that limits its calls by the minute isn't taken to be down" {
  for number in 0..30 { Peers.add("S{number}", "acme", "made") }
  with_input(() => {
    set_peer_behavior("acme", Behavior { response: :status(429), headers: [("retry-after", "60")] })
    run = start()
    wait(59s)
    set_peer_behavior("acme", Behavior {})
    expect run.wait_for_exit(1m) == 0
    expect run.stdout().lines().last() == "30 shipments; agrees: 30"
  })
}

test "Ctrl-C ends a read's wait" {
  Peers.add("S1", "acme", "made")
  Peers.rebuffs = [Rebuff { status: 429, retry_after_seconds: 300 }]
  with_input(() => {
    run = start()
    stop(run, :int, after: 1s)
    expect run.exit_code() == 130
    expect run.stdout().lines()[0] == "S1 (acme): unfinished: the run was interrupted"
  })
}
