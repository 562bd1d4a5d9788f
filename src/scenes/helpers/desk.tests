// What the support desk does with the command, and what it expects to see.
import unix { SignalKind }
import server/scenarios {
  CommandResult, HostProcess, Peers, read_file, remove_file, run_command, start_command, write_file,
}
import /src/fake_customers { Lag, for_good }
import /src/history
import /src/main { with_program }
import ./input_files { Settings, write_input }
import ./shipments { add_example, two_systems }

with scenarios
with Peers = two_systems()

// ## Setting up

pub const settle_time = 3s
pub const short_settle = Settings { settle_seconds: 3 }

pub fn with_input(settings: Settings = Settings {}, story: fn()) {
  with_program(() => {
    write_input(Peers.rules, Peers.shipments, settings)
    story()
  })
}

// Writes the desk's files, with no more than this many events in each history.
pub fn write_histories(size: Size) {
  var shipments = copy Peers.shipments
  for _, edit shipment in shipments { shipment.events.truncate(size) }
  write_input(Peers.rules, shipments, short_settle)
}

// Runs a story that begins once S1's charge has been accepted, and hasn't shown in time.
pub fn with_unseen_charge(story: fn()) {
  add_example()
  Peers.lags["e3"] = Lag { listing: for_good }
  with_input(() => {
    write_histories(3)
    expect catch_up().exit_code == 3
    story()
  })
}

// ## Running the command

pub fn catch_up(options: Str = "") -> CommandResult {
  run_command("customers.json histories.json {options}")
}

pub fn start(options: Str = "") -> HostProcess {
  start_command("{options} customers.json histories.json")
}

// Sends the signal, unless the run has ended by then, and checks that it ends within a second.
pub fn stop(run: HostProcess, signal: SignalKind, after: Duration = 0s) {
  if run.wait_for_exit(after) is none { run.signal(signal) }
  expect run.wait_for_exit(1s) is not none
}

// Runs the command, and checks what the first shipment's line says, and the exit code. With
// `missed`, it asks for a new missed list, and checks that. With `waits`, it checks whether the run
// took the settle time of `short_settle`.
pub fn expect_run(
  options: Str = "",
  says: Str,
  exit_code: u8,
  missed: Str? = none,
  waits: Bool? = none,
) {
  if missed is not none { remove_file("missed.json") }
  began = Clock.now()
  run = catch_up(if missed is none { "{options}" } else { "--missed missed.json {options}" })
  took = Clock.now() - began

  first = copy Peers.shipments.values()[0]
  expect run.stdout.lines()[0] == "{first.id} ({first.customer}): {says}"
  expect run.exit_code == exit_code
  if missed is not none { expect compact("missed.json") == missed }
  if waits is not none {
    expect (took >= settle_time) == waits and took < 2 * settle_time
  }
}

// Checks that the run doesn't start, makes no call and changes no file. Returns its message.
pub fn refusal(options: Str = "") -> Text {
  files = [by_hand_file, unseen_file, last_sent_file, mark_file, "new.json"]
  contents = files.map(path => read_file(path))
  calls = Peers.calls.size
  run = catch_up("--missed new.json {options}")
  expect run.exit_code == 2 and run.stdout == ""
  expect files.map(path => read_file(path)) == contents and Peers.calls.size == calls
  run.stderr
}

// ## Its files

pub const mark_file = ".catch-up/unsettled"
pub const last_sent_file = ".catch-up/last-sent.json"
pub const unseen_file = ".catch-up/unseen.json"
pub const by_hand_file = ".catch-up/settled-by-hand.json"
pub const empty_list = "[]"

// Returns a file in the form of the histories, with one of acme's shipments.
pub fn list_of(id: Str, events: Str) -> Text {
  "[\{\"id\":\"{id}\",\"customer\":\"acme\",\"events\":[{events}]\}]"
}

// Returns what the file has, without its spacing.
pub fn compact(path: Str) -> Text? { read_file(path).map(text => text.words().list().join("")) }

// Returns the ids in the missed list, which has one shipment at most.
pub fn missed_ids() -> List<Text> {
  listed = history.parse(read_file("missed.json") else panic("every report has its list"))
  listed.flat_map(shipment => shipment.events.map(event => "{event.id}"))
}

// Settles these events of one of acme's shipments, and returns the option that says so.
pub fn settle(id: Str, events: Str) -> Text {
  for event in events.words() { Peers.by_hand.add((id, event)) }
  give(id, events)
}

// Only the ids are compared, so these events have the wrong kind, and no details.
pub fn give(id: Str, events: Str) -> Text {
  entries = events.words().map(event => "\{\"id\":\"{event}\",\"kind\":\"any\"\}")
  write_file("hand.json", list_of(id, entries.join(",")))
  "--by-hand hand.json"
}
