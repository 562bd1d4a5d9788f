// catch-up [--dry-run] [--try-all] [--state FOLDER] [--missed FILE] [--by-hand FILE]...
//   CUSTOMERS HISTORIES
//
// Repairs customers' shipment records after missed notifications.
import cli
import client
import io
import json
import settings
import sockets
import ./api
import ./batch
import ./by_hand
import ./customers { Customer }
import ./history { Shipment }
import ./repair { Outcome }
import ./report
import ./state_folder
import ./unseen { Unseen }

// The claims about what's sent are on `repair.catch_up`, so nothing else may send.
claim never uses api.deliver except [repair.catch_up]

// No call gets round its customer's pace.
claim never uses network except [api.System.send]

// Nothing may send unless a repair holds the state folder, and nothing else may touch that.
claim before api.deliver(_, _, _) { state_folder.begin(is_dry_run: false) returned _ }
claim never uses state_folder.Hold.mark_settled except [work_through]
claim never uses state_folder.Hold.remember except [work_through]

claim never uses files except [
  files.read,
  state_folder.begin,
  state_folder.Hold.mark_settled,
  state_folder.Hold.remember,
  save_missed,
]

// A record that another run is changing could seem to have missed a charge, so none is read without
// the lock.
claim before api.read_record(_, _) { io.lock returned _ }
claim before api.glance(_, _) { io.lock returned _ }

// Brings customers' shipment records up to date.
data Options {
  customers: cli.File,      // where each customer's system is, and what it accepts
  histories: cli.File,      // what really happened to each shipment
  dry_run: Bool,            // read the records and say what would be sent, but send nothing
  try_all: Bool,            // try every shipment, and never take a system to be down
  state: cli.File?,         // the folder in which runs take turns, .catch-up by default
  missed: cli.File?,        // a new file, for the events that have to be settled by hand
  by_hand: List<cli.File>,  // events that were settled by hand, and are never to be sent
}

Options is cli.Cli {
  customers as "CUSTOMERS",
  histories as "HISTORIES",
  state as "--state FOLDER",
  missed as "--missed FILE",
  by_hand as "--by-hand FILE"
}

// The run didn't begin, so nothing was sent.
type CannotStart { reason: LogLine }

fn read_customers() -> Map<Text, Customer> {
  // Only a file that's read inside `settings.load` may name the hosts to call.
  entries = settings.load(() => {
    settings.read_json<List<customers.Entry>>(cli.given<Options>().customers.path())
  })

  customers.from_entries(entries)
}

// Checks all of the input first, so that a mistake in it can't stop a run halfway.
fn read_input(options: Options) -> (Map<Text, Customer>, List<Shipment>) {
  by_name = read_customers() catch e { fail CannotStart { reason: "can't use the customers: {e}" } }
  shipments = history.parse(io.read(options.histories.path())) catch e {
    fail CannotStart { reason: "can't use the histories: {e}" }
  }

  if shipments.first_where(shipment => not by_name.has(shipment.customer)) is some(stray) {
    fail CannotStart { reason: "shipment {stray.id} is for {stray.customer}, who isn't a customer" }
  }

  for shipment in shipments { check_kinds(by_name[shipment.customer], shipment) }

  (by_name, shipments)
}

// An event that's skipped can never be sent in its order, so a likely slip isn't let through.
fn check_kinds(customer: Customer, shipment: Shipment) {
  claim succeeds == every event in shipment.events { customer.rules.is_unmistakable(event.kind) }

  for event in shipment.events {
    essential = customer.rules.essential_look_alike(event.kind) else continue
    fail CannotStart {
      reason: "shipment {shipment.id} has an event of the kind {event.kind}, but {customer.name}'s essential kind is spelled {essential}",
    }
  }
}

// Returns the events that this run is told were settled by hand, as if the files were one.
fn read_given(
  files: [cli.File],
  by_name: Map<Text, Customer>,
  shipments: [Shipment],
) -> List<Shipment> {
  // Each file is read, nothing that's in one is left out, and nothing else is added.
  claim if succeeds {
    every file in files {
      any read_entries(own) returned entries {
        identical(own, file) and every entry in entries { result.has(entry) }
      }
    }
  }

  claim before read_entries(own) {
    any file in files { identical(own, file) }
  }

  claim if succeeds {
    every entry in result {
      any read_entries returned entries { entries.has(entry) }
    }
  }

  claim if succeeds {
    last by_hand.check_essential(checked, _, _) returned _ and identical(checked, result)
  }

  var given = List<Shipment>()
  for file in files { given += read_entries(file) }
  by_hand.check_essential(given, by_name, shipments) catch e {
    fail CannotStart { reason: "can't use what's settled by hand: {e}" }
  }

  given
}

// The file has the form of the histories, but unlike them, it may repeat itself.
fn read_entries(file: cli.File) -> List<Shipment> {
  claim if succeeds {
    last json.decode_strict<List<Shipment>> returned decoded and identical(decoded, result)
  }

  source = io.read(file.path()) catch e {
    fail CannotStart { reason: "can't use what's settled by hand: {e}" }
  }

  json.decode_strict<List<Shipment>>(source) catch e {
    fail CannotStart { reason: "can't use what's settled by hand: {file}: {e}" }
  }
}

// Returns each shipment's outcome, and false if what's unseen couldn't be saved.
fn work_through(
  state: Path,
  by_name: Map<Text, Customer>,
  shipments: [Shipment],
  given: [Shipment],
  mode: batch.Mode,
) -> (List<Outcome>, Bool) {
  // Nothing is read or sent until this run holds the folder, for a time that covers every customer.
  claim never uses network except [batch.run]
  claim if mode.is_dry_run { api.deliver never called }
  claim before api.deliver(_, _, _) { state_folder.begin(is_dry_run: false) returned _ }
  claim before api.read_record(_, _) { io.lock returned _ }
  claim before api.glance(_, _) { io.lock returned _ }
  claim before batch.run(_, _, _, _, _) {
    any state_folder.begin(folder, marked, _, is_dry_run) returned _ {
      folder == state
        and is_dry_run == mode.is_dry_run
        and every shipment in shipments { by_name[shipment.customer].settle_time <= marked }
    }
  }

  // The mark is only removed once the work is over, and if every repair is settled.
  claim before batch.run(_, _, _, _, _) {
    state_folder.Hold.mark_settled never called and batch.run never called
  }

  claim before state_folder.Hold.mark_settled(_, _) {
    last batch.run returned outcomes and every outcome in outcomes { outcome.ending.is_settled() }
  }

  claim before state_folder.Hold.mark_settled(_, _) { state_folder.Hold.remember never failed }
  claim before state_folder.Hold.mark_settled(_, has_sent) {
    last batch.run returned outcomes
      and has_sent == any outcome in outcomes { not outcome.delivered.is_empty() }
  }

  // The work starts from what earlier runs left unseen, and what it leaves is saved in its place.
  claim before batch.run(_, _, _, earlier, _) {
    any state_folder.begin returned hold { identical(earlier, hold.unseen) }
  }

  // It goes by all that's kept as settled by hand, once what it was given has joined that.
  claim before batch.run(_, _, settled, _, _) {
    any state_folder.begin(_, _, its_given, _) returned hold {
      identical(its_given, given) and identical(settled, hold.by_hand)
    }
  }

  claim before state_folder.Hold.remember(_, saved) {
    last batch.run(_, _, _, earlier, _) returned outcomes
      and identical(saved, unseen_after(earlier, shipments, outcomes))
  }

  claim if succeeds and result.1 and not mode.is_dry_run {
    last batch.run(_, _, _, earlier, _) returned outcomes
      and (unseen_after(earlier, shipments, outcomes) == earlier
        or state_folder.Hold.remember returned _)
  }

  settle_time = settle_time_of(by_name, shipments)
  hold = state_folder.begin(state, settle_time, given, mode.is_dry_run) catch e {
    fail CannotStart { reason: "can't start: {e}" }
  }

  outcomes = batch.run(by_name, shipments, hold.by_hand, hold.unseen, mode)
  if mode.is_dry_run { return (outcomes, true) }

  unseen = unseen_after(hold.unseen, shipments, outcomes)
  if unseen != hold.unseen {
    hold.remember(unseen) catch e {
      Log.line(
        "catch-up: can't save which accepted events have yet to show, so another run may repeat them: {e}"
      )
      return (outcomes, false)
    }
  }

  if outcomes.all(outcome => outcome.ending.is_settled()) {
    has_sent = outcomes.any(outcome => not outcome.delivered.is_empty())
    hold.mark_settled(has_sent) catch e {
      Log.line("catch-up: the next run will wait needlessly: {e}")
    }
  }

  (outcomes, true)
}

// A run's settle time is the longest among its shipments' customers.
fn settle_time_of(by_name: Map<Text, Customer>, shipments: [Shipment]) -> Duration {
  shipments.map(shipment => by_name[shipment.customer].settle_time).max() else 0s
}

fn unseen_after(earlier: Unseen, shipments: [Shipment], outcomes: [Outcome]) -> Unseen {
  require shipments.size == outcomes.size

  // Each of this run's shipments has what its repair left, and the others are as they were.
  claim every index, shipment in shipments {
    result.of(shipment) == outcomes[index].unseen
      or any later in index + 1..shipments.size { shipments[later].id == shipment.id }
  }

  claim every other: Shipment {
    result.of(other) == earlier.of(other) or any shipment in shipments {
      shipment.id == other.id and shipment.customer == other.customer
    }
  }

  var unseen = earlier
  for index, shipment in shipments { unseen.set(shipment, outcomes[index].unseen) }
  unseen
}

// An earlier list may be the desk's only note of what it has billed.
fn check_is_free(path: Path) {
  // If there's no telling, the save still replaces nothing, and says what's wrong.
  is_taken = io.exists(path) catch _ { return }
  if is_taken {
    fail CannotStart { reason: "can't start: {io.error(path, :exists)}" }
  }
}

// Writes the list even after Ctrl-C. Returns false if it couldn't.
fn save_missed(path: Path, missed: List<Shipment>) -> Bool {
  claim never uses files except [io.save_new]
  claim before io.save_new(saved, _, _) { saved == path }

  as_cleanup(() => io.save_new(path, json.pretty(json.encode(missed)) + "\n")) catch e {
    Log.line("catch-up: can't write the missed events: {e}")
    return false
  }

  true
}

// Returns the exit code.
fn run(options: Options) -> u8 {
  claim if options.dry_run { api.deliver never called and io.save never called }
  claim if options.dry_run {
    state_folder.Hold.mark_settled never called and state_folder.Hold.remember never called
  }

  // The work is done once, on the input as it was read.
  claim before batch.run(by_name, shipments, _, _, mode) {
    batch.run never called
      and mode == batch.Mode { is_dry_run: options.dry_run, tries_all: options.try_all }
      and last customers.from_entries returned listed
      and identical(by_name, listed)
      and last history.parse returned parsed
      and identical(shipments, parsed)
  }

  // No event can be skipped just because the two files give its kind different capitals.
  claim before batch.run(by_name, shipments, _, _, _) {
    every shipment in shipments {
      by_name.get(shipment.customer) is some(customer)
        and every event in shipment.events { customer.rules.is_unmistakable(event.kind) }
    }
  }

  // It begins with the events that --by-hand gives, once they've been checked.
  claim before state_folder.begin(_, _, given, _) { is_what_was_given(options, given) }

  // The missed list, the report and the exit code are about that work.
  claim before save_missed(_, missed) {
    last batch.run(_, shipments, _, _, _) returned outcomes
      and identical(missed, report.missed_list(shipments, outcomes))
  }

  claim if succeeds { (options.missed is not none) == (io.save_new called) }
  claim before io.write_stdout(printed) {
    last batch.run(_, shipments, _, _, _) returned outcomes
      and printed == report.text(shipments, outcomes).bytes
  }

  claim if succeeds and io.write_stdout never failed {
    io.write_stdout called
      and last batch.run returned outcomes
      and result
        == if state_folder.Hold.remember failed _ or io.save_new failed _ {
          3
        } else {
          report.exit_code(outcomes)
        }
  }

  claim if fails { batch.run never called }

  (by_name, shipments) = read_input(options)
  given = read_given(options.by_hand, by_name, shipments)
  if options.missed is some(file) { check_is_free(file.path()) }

  // A signal stops the work, and the report still says how far it got.
  ((outcomes, is_saved), received) = sockets.until_signal([:int, :term, :hup], 5s, () => {
    state: Path = options.state?.path() else ".catch-up"
    mode = batch.Mode { is_dry_run: options.dry_run, tries_all: options.try_all }
    (ended, is_remembered) = work_through(state, by_name, shipments, given, mode)
    file = options.missed else return (ended, is_remembered)
    is_written = save_missed(file.path(), report.missed_list(shipments, ended))
    (ended, is_remembered and is_written)
  })

  io.write_stdout(report.text(shipments, outcomes)) catch e {
    return io.report(3, "catch-up: the report was lost: {e}")
  }

  if not is_saved { return 3 }
  if received is some(signal) { Signals.exit_with_signal(signal) }
  report.exit_code(outcomes)
}

spec fn is_what_was_given(options: Options, given: [Shipment]) -> Bool {
  last read_given(files, _, _) returned all
    and identical(files, options.by_hand)
    and identical(given, all)
}

fn main() -> u8 {
  options = cli.read<Options>("catch-up", reject_repeats: true) catch e { return cli.report(e) }

  // The report says why a call failed, so the client needn't log it too.
  with Http = client.new_pool(quiet: true) {
    run(options) catch e { io.report(2, "catch-up: {e.reason}") }
  }
}
