// Keeps one run from sending an event that another is sending, or has left on its way.
//
// A run holds the state folder by locking it. Before a repair sends anything, it saves a mark
// there, which it removes once it has confirmed every delivery. A record may be slower than any
// wait, so the folder also keeps the accepted events that have yet to show. And it keeps those that
// were settled by hand, which no run may send. Dry runs may share the folder, and change nothing in
// it.
import io
import ./by_hand { ByHand }
import ./history { Shipment }
import ./last_run
import ./state_files { File, read_by_hand, read_unseen, save_last_sent, seconds_in, was_saved }
import ./unseen { Unseen }

pub type InUse {}

InUse is Shown {
  fn text(self) -> LogLine { "another run is using the state folder" }
}

// Dropping a Turn releases the lock, and leaves the mark.
pub type Turn { folder: Path, lock: io.Lock, settle_time: Duration }

// `given` has the events that this run is told were settled by hand. Returns the turn, what earlier
// runs have left unseen, and all that's settled by hand.
pub fn begin(folder: Path, settle_time: Duration, given: [Shipment]) -> (Turn, Unseen, ByHand) {
  // The last run's mark is read under the lock, and isn't replaced until its wait is over.
  claim before last_run.wait(waited_in, own) {
    waited_in == folder
      and own == settle_time
      and any io.lock(path, _, is_shared) returned _ { path == lock_in(folder) and not is_shared }
  }

  claim before io.save(path, _, _) {
    path == File.by_hand.path_in(folder)
      or (last_run.wait returned _ and every io.save(saved, _, _) returned _ {
        saved == File.by_hand.path_in(folder) or saved == File.last_sent.path_in(folder)
      })
  }

  claim if succeeds {
    after last_run.wait returned some(_) { was_saved(folder, :last_sent) }
  }

  claim never uses files except [files.read, io.make_folders, io.lock, io.save]

  // A turn only begins once a mark is on the disk that the next run will read as this settle time.
  claim if succeeds and settle_time >= 0s {
    result.0.folder == folder
      and result.0.settle_time == settle_time
      and any io.save(path, contents, is_durable) returned _ {
        path == File.mark.path_in(folder)
          and is_durable
          and seconds_in(contents) == settle_time.seconds()
      }
  }

  claim if succeeds { io.lock returned _ }
  claim before read_unseen(read_in) { read_in == folder and io.lock returned _ }
  claim if succeeds {
    last read_unseen returned earlier and identical(earlier, result.1)
  }

  // What's given by hand joins what's kept, and is on the disk before the turn begins.
  claim before read_by_hand(read_in) { read_in == folder and io.lock returned _ }
  claim if succeeds {
    last read_by_hand returned kept
      and identical(result.2, kept.plus(given))
      and (result.2 == kept or any io.save(path, contents, is_durable) returned _ {
        path == File.by_hand.path_in(folder)
          and is_durable
          and contents == result.2.saved_form().bytes
      })
  }

  // Nothing is saved if any of it is remembered as accepted.
  claim before io.save(_, _, _) { has_checked(given) }

  lock = lock_folder(folder, is_shared: false)
  earlier = read_unseen(folder)
  by_hand.check_none_unseen(given, earlier)

  // The desk has settled these whether or not this run gets past its wait.
  kept = read_by_hand(folder)
  settled = kept.plus(given)
  if settled != kept { state_files.save_by_hand(folder, settled) }

  // This run's mark replaces the last one's, and a later run may have a longer settle time still.
  began = Clock.now()
  if last_run.wait(folder, settle_time) is some(marked) { save_last_sent(folder, began, marked) }

  state_files.save_mark(folder, settle_time)
  (Turn { folder, lock, settle_time }, earlier, settled)
}

// No repair can begin until the lock is dropped.
pub fn begin_dry_run(
  folder: Path,
  settle_time: Duration,
  given: [Shipment],
) -> (io.Lock, Unseen, ByHand) {
  claim before last_run.wait(waited_in, own) {
    waited_in == folder
      and own == settle_time
      and any io.lock(path, _, _) returned _ { path == lock_in(folder) }
  }

  claim if succeeds { last_run.wait returned _ }
  claim never uses files except [files.read, io.make_folders, io.lock]

  claim if succeeds { io.lock returned _ }
  claim before read_unseen(read_in) { read_in == folder and io.lock returned _ }
  claim if succeeds {
    last read_unseen returned earlier and identical(earlier, result.1)
  }

  claim before read_by_hand(read_in) { read_in == folder and io.lock returned _ }
  claim if succeeds {
    last read_by_hand returned kept and identical(result.2, kept.plus(given))
  }

  claim if succeeds { has_checked(given) }

  lock = lock_folder(folder, is_shared: true)
  earlier = read_unseen(folder)
  by_hand.check_none_unseen(given, earlier)
  settled = read_by_hand(folder).plus(given)
  _ = last_run.wait(folder, settle_time)
  (lock, earlier, settled)
}

fn lock_folder(folder: Path, is_shared: Bool) -> io.Lock {
  io.make_folders(folder)
  io.lock(lock_in(folder), 0s, shared: is_shared) catch io.Error { reason: :busy, .. } {
    fail InUse {}
  }
}

// Call this only if this run's reads have shown that none of its deliveries can still change a
// record.
pub fn Turn.mark_settled(self, has_sent: Bool) {
  claim before io.remove(_, _) { not has_sent or was_saved(@folder, :last_sent) }
  claim before save_last_sent(_, ended, time) { Clock.now returned ended and time == @settle_time }

  if has_sent { save_last_sent(@folder, Clock.now(), @settle_time) }
  state_files.remove_mark(@folder)
}

// Replaces what earlier runs left unseen, even after Ctrl-C.
pub fn Turn.remember(self, unseen: Unseen) {
  claim if succeeds { was_saved(@folder, :unseen) }

  as_cleanup(() => state_files.save_unseen(@folder, unseen))
}

// Whether none of these events was found among those that are remembered.
spec fn has_checked(given: [Shipment]) -> Bool {
  last read_unseen returned earlier and every entry in given {
    every event in entry.events { not earlier.of(entry).has(event.id) }
  }
}

fn lock_in(folder: Path) -> Path { "{folder}/" }
