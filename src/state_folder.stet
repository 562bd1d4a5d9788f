// Keeps one run from sending an event that another is sending, or has left on its way.
//
// A run holds the state folder by locking it. Before a repair sends anything, it saves a mark
// there, which it removes once it has confirmed every delivery. A record may be slower than any
// wait, so the folder also keeps the accepted events that have yet to show. And it keeps those that
// were settled by hand, which no run may send. Dry runs may share the folder, and change nothing in
// it.
import io
import ./by_hand { ByHand }
import ./history { Shipment }
import ./last_run
import ./repair { Outcome }
import ./state_files { File, read_by_hand, read_unseen, save_last_sent, seconds_in, was_saved }
import ./unseen { Unseen, unseen_after }

pub type InUse {}

InUse is Shown {
  fn text(self) -> LogLine { "another run is using the state folder" }
}

// One run's hold on the folder. Dropping it releases the lock, and leaves the mark.
pub type Hold {
  folder: Path,
  lock: io.Lock,
  settle_time: Duration,
  pub readonly unseen: Unseen,   // what earlier runs have left unseen
  pub readonly by_hand: ByHand,  // what's kept as settled by hand, and what this run was given
}

// Returns once the run may read records. `given` has the events that it's told were settled by
// hand.
pub fn begin(folder: Path, settle_time: Duration, given: [Shipment], is_dry_run: Bool) -> Hold {
  claim never uses files except [files.read, io.make_folders, io.lock, io.save]
  claim before io.save(_, _, _) { not is_dry_run }

  // Everything is read under the lock, which only a dry run shares.
  claim before read_unseen(read_in) { read_in == folder and is_locked(folder, is_dry_run) }
  claim before read_by_hand(read_in) { read_in == folder and is_locked(folder, is_dry_run) }
  claim before last_run.wait(waited_in, own) {
    waited_in == folder and own == settle_time and is_locked(folder, is_dry_run)
  }

  claim if succeeds { io.lock returned _ and last_run.wait returned _ }
  claim if succeeds {
    result.folder == folder and result.settle_time == settle_time
  }

  claim if succeeds {
    last read_unseen returned earlier and identical(earlier, result.unseen)
  }

  // If anything that's given by hand is remembered as accepted, it saves nothing and fails.
  claim before io.save(_, _, _) { has_checked(given) }
  claim if succeeds { has_checked(given) }

  // What's given joins what's kept, and a repair has that on the disk before it goes on.
  claim if succeeds {
    last read_by_hand returned kept
      and identical(result.by_hand, kept.plus(given))
      and (is_dry_run or result.by_hand == kept or has_saved_by_hand(folder, result.by_hand))
  }

  // The last run's mark isn't replaced until its wait is over, and its end has been noted.
  claim before io.save(path, _, _) {
    path == File.by_hand.path_in(folder)
      or (last_run.wait returned _ and every io.save(saved, _, _) returned _ {
        saved == File.by_hand.path_in(folder) or saved == File.last_sent.path_in(folder)
      })
  }

  claim if succeeds and not is_dry_run {
    after last_run.wait returned some(_) { was_saved(folder, :last_sent) }
  }

  claim if succeeds and not is_dry_run and settle_time >= 0s { has_marked(folder, settle_time) }

  lock = lock_folder(folder, is_shared: is_dry_run)
  earlier = read_unseen(folder)
  by_hand.check_none_unseen(given, earlier)

  // The desk has settled these whether or not this run gets past its wait.
  kept = read_by_hand(folder)
  settled = kept.plus(given)
  if not is_dry_run and settled != kept { state_files.save_by_hand(folder, settled) }

  began = Clock.now()
  marked = last_run.wait(folder, settle_time)
  if not is_dry_run {
    // This run's mark replaces the last one's, and a later run may have a longer settle time still.
    if marked is some(time) { save_last_sent(folder, began, time) }
    state_files.save_mark(folder, settle_time)
  }

  Hold { folder, lock, settle_time, unseen: earlier, by_hand: settled }
}

fn lock_folder(folder: Path, is_shared: Bool) -> io.Lock {
  io.make_folders(folder)
  io.lock(lock_in(folder), 0s, shared: is_shared) catch io.Error { reason: :busy, .. } {
    fail InUse {}
  }
}

fn lock_in(folder: Path) -> Path { "{folder}/" }

// Leaves the next run what it needs to know of this repair. It only fails if what's unseen can't be
// saved, since a mark that stays does no harm.
pub fn Hold.finish(self, shipments: [Shipment], outcomes: [Outcome]) {
  // What the repair leaves unseen takes the place of what it started from.
  claim before Hold.remember(_, saved) {
    identical(saved, unseen_after(@unseen, shipments, outcomes))
  }

  claim if succeeds {
    unseen_after(@unseen, shipments, outcomes) == @unseen or Hold.remember returned _
  }

  claim fails == (Hold.remember failed _)

  // The mark is only removed if that was saved, and every repair is settled.
  claim before Hold.mark_settled(_, has_sent) {
    Hold.remember never failed
      and (every outcome in outcomes { outcome.ending.is_settled() })
      and has_sent == any outcome in outcomes { not outcome.delivered.is_empty() }
  }

  still_unseen = unseen_after(@unseen, shipments, outcomes)
  if still_unseen != @unseen { @remember(still_unseen) }

  if outcomes.all(outcome => outcome.ending.is_settled()) {
    @mark_settled(has_sent: outcomes.any(outcome => not outcome.delivered.is_empty())) catch e {
      Log.line("catch-up: the next run will wait needlessly: {e}")
    }
  }
}

fn Hold.mark_settled(self, has_sent: Bool) {
  claim before io.remove(_, _) { not has_sent or was_saved(@folder, :last_sent) }
  claim before save_last_sent(_, ended, time) { Clock.now returned ended and time == @settle_time }

  if has_sent { save_last_sent(@folder, Clock.now(), @settle_time) }
  state_files.remove_mark(@folder)
}

// Replaces what earlier runs left unseen, even after Ctrl-C.
fn Hold.remember(self, unseen: Unseen) {
  claim if succeeds { was_saved(@folder, :unseen) }

  as_cleanup(() => state_files.save_unseen(@folder, unseen))
}

// ## Terms for the claims

spec fn is_locked(folder: Path, may_share: Bool) -> Bool {
  any io.lock(path, _, is_shared) returned _ {
    path == lock_in(folder) and (may_share or not is_shared)
  }
}

// Whether a mark is on the disk that the next run will read as this settle time.
spec fn has_marked(folder: Path, settle_time: Duration) -> Bool {
  any io.save(path, contents, is_durable) returned _ {
    path == File.mark.path_in(folder)
      and is_durable
      and seconds_in(contents) == settle_time.seconds()
  }
}

spec fn has_saved_by_hand(folder: Path, settled: ByHand) -> Bool {
  any io.save(path, contents, is_durable) returned _ {
    path == File.by_hand.path_in(folder) and is_durable and contents == settled.saved_form().bytes
  }
}

// Whether none of these events was found among those that are remembered.
spec fn has_checked(given: [Shipment]) -> Bool {
  last read_unseen returned earlier and every entry in given {
    every event in entry.events { not earlier.of(entry).has(event.id) }
  }
}
