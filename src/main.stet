// catch-up [--dry-run] [--try-all] [--state FOLDER] [--missed FILE] [--by-hand FILE]...
//   CUSTOMERS HISTORIES
//
// Repairs customers' shipment records after missed notifications.
import cli
import client
import io
import sockets
import ./api
import ./batch
import ./customers
import ./history { Shipment }
import ./input { Input, Unusable, read_input }
import ./missed_list
import ./options { Options }
import ./repair { Outcome }
import ./report
import ./state_folder { Hold }

// The claims about what's sent are on `repair.catch_up`, so nothing else may send.
claim never uses api.deliver except [repair.catch_up]

// No call gets round its customer's pace.
claim never uses network except [api.System.send]

// Nothing may send unless a repair holds the state folder, and nothing else may touch that.
claim before api.deliver(_, _, _) { state_folder.begin(is_dry_run: false) returned _ }
claim never uses Hold.finish except [work_through]
claim never uses Hold.mark_settled except [Hold.finish]
claim never uses Hold.remember except [Hold.finish]

claim never uses files except [
  files.read,
  state_folder.begin,
  Hold.mark_settled,
  Hold.remember,
  missed_list.save,
]

// A record that another run is changing could seem to have missed a charge, so none is read without
// the lock.
claim before api.read_record(_, _) { io.lock returned _ }
claim before api.glance(_, _) { io.lock returned _ }

// What a run has done. It reports its outcomes even if it couldn't save all that it should have.
type Work { outcomes: List<Outcome>, failed_saves: List<FailedSave> = [] }

type FailedSave = unseen(io.Error) | missed_list(io.Error)

FailedSave is Shown {
  fn text(self) -> LogLine {
    match self {
      :unseen(e) =>
        "can't save which accepted events have yet to show, so another run may repeat them: {e}"
      :missed_list(e) => "can't write the missed events: {e}"
    }
  }
}

// Says so at once, since a run that's stopping may not get as far as its report.
fn Work.note(edit self, failure: FailedSave) {
  Log.line("catch-up: {failure}")
  @failed_saves.push(failure)
}

// Repairs the shipments, or previews them, while it holds the state folder.
fn work_through(state: Path, input: Input, mode: batch.Mode) -> Work {
  // Nothing is read or sent until this run holds the folder, for a time that covers every customer.
  claim never uses network except [batch.run]
  claim if mode.is_dry_run { api.deliver never called }
  claim before api.deliver(_, _, _) { state_folder.begin(is_dry_run: false) returned _ }
  claim before api.read_record(_, _) { io.lock returned _ }
  claim before api.glance(_, _) { io.lock returned _ }
  claim before batch.run(_, _, _, _, _) {
    any state_folder.begin(folder, marked, _, is_dry_run) returned _ {
      folder == state and is_dry_run == mode.is_dry_run and every shipment in input.shipments {
        input.customers[shipment.customer].settle_time <= marked
      }
    }
  }

  // The work goes by what the folder holds, once what was given by hand has joined that.
  claim before batch.run(_, _, settled, earlier, _) {
    any state_folder.begin(_, _, given, _) returned hold {
      identical(given, input.given)
        and identical(settled, hold.by_hand)
        and identical(earlier, hold.unseen)
    }
  }

  // A repair brings the folder up to date just once, when the work is over, with what came of it.
  claim before batch.run(_, _, _, _, _) { Hold.finish never called and batch.run never called }
  claim before Hold.finish(hold, shipments, ended) {
    not mode.is_dry_run
      and Hold.finish never called
      and identical(shipments, input.shipments)
      and last batch.run(_, _, _, earlier, _) returned outcomes
      and identical(earlier, hold.unseen)
      and identical(ended, outcomes)
  }

  claim if succeeds and result.failed_saves.is_empty() and not mode.is_dry_run {
    Hold.finish returned _
  }

  claim if succeeds {
    result.failed_saves.is_empty() == (Hold.remember never failed)
      and last batch.run returned ended
      and identical(ended, result.outcomes)
  }

  hold = state_folder.begin(state, input.settle_time(), input.given, mode.is_dry_run)
  outcomes = batch.run(input.customers, input.shipments, hold.by_hand, hold.unseen, mode)
  var work = Work { outcomes }
  if not mode.is_dry_run {
    hold.finish(input.shipments, work.outcomes) catch e { work.note(:unseen(e)) }
  }

  work
}

// Does the work, and then writes the missed list if one was asked for.
fn carry_out(options: Options, input: Input) -> Work {
  claim if succeeds { (options.missed is not none) == (io.save_new called) }
  claim if succeeds {
    result.failed_saves.is_empty() == (Hold.remember never failed and io.save_new never failed)
  }

  state: Path = options.state?.path() else ".catch-up"
  mode = batch.Mode { is_dry_run: options.dry_run, tries_all: options.try_all }
  var work = work_through(state, input, mode)
  if options.missed is some(file) {
    missed = missed_list.of(input.shipments, work.outcomes)
    missed_list.save(file.path(), missed) catch e { work.note(:missed_list(e)) }
  }

  work
}

// Returns the exit code. It only fails if the run doesn't start, and so has sent nothing.
fn run(options: Options) -> u8 {
  claim if options.dry_run { api.deliver never called and io.save never called }
  claim if options.dry_run {
    Hold.mark_settled never called and Hold.remember never called
  }

  // The work is done once, on the input as it was read.
  claim before batch.run(by_name, repaired, _, _, mode) {
    batch.run never called
      and mode == batch.Mode { is_dry_run: options.dry_run, tries_all: options.try_all }
      and last customers.from_entries returned listed
      and identical(by_name, listed)
      and last history.parse returned parsed
      and identical(repaired, parsed)
  }

  // No event can be skipped just because the two files give its kind different capitals.
  claim before batch.run(by_name, repaired, _, _, _) {
    every shipment in repaired {
      by_name.get(shipment.customer) is some(customer)
        and every event in shipment.events { customer.rules.is_unmistakable(event.kind) }
    }
  }

  // It begins with the events that --by-hand gives, once they've been checked.
  claim before state_folder.begin(_, _, given, _) { is_what_was_given(options, given) }

  // The missed list, the report and the exit code are about that work.
  claim before missed_list.save(_, saved) {
    last batch.run(_, shipments, _, _, _) returned outcomes
      and identical(saved, missed_list.of(shipments, outcomes))
  }

  claim if succeeds { (options.missed is not none) == (io.save_new called) }
  claim before io.write_stdout(printed) {
    last batch.run(_, shipments, _, _, _) returned outcomes
      and printed == report.text(shipments, outcomes).bytes
  }

  claim if succeeds and io.write_stdout never failed {
    io.write_stdout called
      and last batch.run returned outcomes
      and result
        == if Hold.remember failed _ or io.save_new failed _ {
          3
        } else {
          report.exit_code(outcomes)
        }
  }

  claim if fails { batch.run never called }

  input = read_input(options)
  if options.missed is some(file) { missed_list.check_is_free(file.path()) }

  // A signal stops the work, and the report still says how far it got.
  (work, received) = sockets.until_signal([:int, :term, :hup], 5s, () => carry_out(options, input))
  io.write_stdout(report.text(input.shipments, work.outcomes)) catch e {
    return io.report(3, "catch-up: the report was lost: {e}")
  }

  if not work.failed_saves.is_empty() { return 3 }
  if received is some(signal) { Signals.exit_with_signal(signal) }
  report.exit_code(work.outcomes)
}

spec fn is_what_was_given(options: Options, given: [Shipment]) -> Bool {
  last input.read_given(files, _, _) returned all
    and identical(files, options.by_hand)
    and identical(given, all)
}

fn main() -> u8 {
  options = cli.read<Options>("catch-up", reject_repeats: true) catch e { return cli.report(e) }

  // The report says why a call failed, so the client needn't log it too.
  with Http = client.new_pool(quiet: true) {
    run(options) catch e {
      match e {
        Unusable(mistake) => io.report(2, "catch-up: {mistake}")
        else => io.report(2, "catch-up: can't start: {e}")
      }
    }
  }
}
