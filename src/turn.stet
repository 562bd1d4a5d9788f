// Keeps one run from sending an event that another is sending, or has left on its way.
//
// Runs take turns by locking the state folder. Before a run sends anything, it saves a mark there,
// which says how long its deliveries may take to settle. It removes the mark once it has confirmed
// them all. So a run that finds a mark, as after a crash, waits that long before it reads a record.
// Another read may lag behind the one that confirmed them, so a repair that sent anything first
// notes when it ended, and the next run waits for what's left of the settle time since then.
// Either wait goes by the waiting run's own settle time, if that's the longer one.
// A record may be slower still, so the folder also keeps the accepted events that have yet to show.
// And it keeps the events that were settled by hand, which no run may send.
// Dry runs send nothing, so they may share a turn, and they leave all four files as they are.
import io
import json { Json }
import tasks
import ./by_hand { ByHand }
import ./history { Shipment }
import ./unseen { Unseen }

pub type Refusal =
  | taken
  | damaged_mark
  | damaged_last_sent(json.Error)
  | damaged_unseen(json.Error)
  | damaged_by_hand(json.Error)
  | interrupted

Refusal is Shown {
  fn text(self) -> LogLine {
    match self {
      :taken => "another run is using the state folder"
      :damaged_mark => "the file `unsettled` in the state folder isn't a number of seconds"
      :damaged_last_sent(e) => "the file `last-sent.json` in the state folder is damaged: {e}"
      :damaged_unseen(e) => "the file `unseen.json` in the state folder is damaged: {e}"
      :damaged_by_hand(e) => "the file `settled-by-hand.json` in the state folder is damaged: {e}"
      :interrupted => "the wait for an earlier run's deliveries was interrupted"
    }
  }
}

// Dropping a Turn releases the lock, and leaves the mark.
pub type Turn { folder: Path, lock: io.Lock, settle_time: Duration }

// A time by which the last repair that may have sent anything had ended, and its settle time.
data LastSent { ended: Moment, settle_seconds: Size }

LastSent is Json { is_saved = true }

// If the clock has been put back to before the end, there's no telling how much time has passed.
fn LastSent.time_left(self, settle_time: Duration, now: Moment) -> Duration {
  max(Duration.from_seconds(@settle_seconds), settle_time) - max(now - @ended, 0s)
}

// `given` has the events that this run is told were settled by hand. Returns the turn, what earlier
// runs have left unseen, and all that's settled by hand.
pub fn begin(folder: Path, settle_time: Duration, given: [Shipment]) -> (Turn, Unseen, ByHand) {
  // The last run's mark is read under the lock, and isn't replaced until its wait is over.
  claim before wait_for_last_run(waited_in, own) {
    waited_in == folder
      and own == settle_time
      and any io.lock(path, _, is_shared) returned _ { path == lock_in(folder) and not is_shared }
  }

  claim before io.save(path, _, _) {
    path == by_hand_in(folder)
      or (wait_for_last_run returned _ and every io.save(saved, _, _) returned _ {
        saved == by_hand_in(folder) or saved == last_sent_in(folder)
      })
  }

  claim if succeeds {
    after wait_for_last_run returned some(_) { has_noted_end(folder) }
  }

  claim never uses files except [files.read, io.make_folders, io.lock, io.save]

  // A turn only begins once a mark is on the disk that the next run will read as this settle time.
  claim if succeeds and settle_time >= 0s {
    result.0.folder == folder
      and result.0.settle_time == settle_time
      and any io.save(path, contents, is_durable) returned _ {
        path == mark_in(folder) and is_durable and seconds_in(contents) == settle_time.seconds()
      }
  }

  claim if succeeds { io.lock returned _ }
  claim before read_unseen(read_in) { read_in == folder and io.lock returned _ }
  claim if succeeds {
    last read_unseen returned earlier and identical(earlier, result.1)
  }

  // What's given by hand joins what's kept, and is on the disk before the turn begins.
  claim before read_by_hand(read_in) { read_in == folder and io.lock returned _ }
  claim if succeeds {
    last read_by_hand returned kept
      and identical(result.2, kept.plus(given))
      and (result.2 == kept or any io.save(path, contents, is_durable) returned _ {
        path == by_hand_in(folder) and is_durable and contents == result.2.saved_form().bytes
      })
  }

  // Nothing is saved if any of it is remembered as accepted.
  claim before io.save(_, _, _) { has_checked(given) }

  lock = lock_folder(folder, is_shared: false)
  earlier = read_unseen(folder)
  by_hand.check_none_unseen(given, earlier)

  // The desk has settled these whether or not this run gets past its wait.
  kept = read_by_hand(folder)
  settled = kept.plus(given)
  if settled != kept { io.save(by_hand_in(folder), settled.saved_form()) }

  // This run's mark replaces the last one's, and a later run may have a longer settle time still.
  began = Clock.now()
  if wait_for_last_run(folder, settle_time) is some(marked) {
    save_last_sent(folder, began, marked)
  }

  io.save(mark_in(folder), "{settle_time.seconds()}\n")
  (Turn { folder, lock, settle_time }, earlier, settled)
}

// No repair can begin until the lock is dropped.
pub fn begin_dry_run(
  folder: Path,
  settle_time: Duration,
  given: [Shipment],
) -> (io.Lock, Unseen, ByHand) {
  claim before wait_for_last_run(waited_in, own) {
    waited_in == folder
      and own == settle_time
      and any io.lock(path, _, _) returned _ { path == lock_in(folder) }
  }

  claim if succeeds { wait_for_last_run returned _ }
  claim never uses files except [files.read, io.make_folders, io.lock]

  claim if succeeds { io.lock returned _ }
  claim before read_unseen(read_in) { read_in == folder and io.lock returned _ }
  claim if succeeds {
    last read_unseen returned earlier and identical(earlier, result.1)
  }

  claim before read_by_hand(read_in) { read_in == folder and io.lock returned _ }
  claim if succeeds {
    last read_by_hand returned kept and identical(result.2, kept.plus(given))
  }

  claim if succeeds { has_checked(given) }

  lock = lock_folder(folder, is_shared: true)
  earlier = read_unseen(folder)
  by_hand.check_none_unseen(given, earlier)
  settled = read_by_hand(folder).plus(given)
  _ = wait_for_last_run(folder, settle_time)
  (lock, earlier, settled)
}

fn lock_folder(folder: Path, is_shared: Bool) -> io.Lock {
  io.make_folders(folder)
  io.lock(lock_in(folder), 0s, shared: is_shared) catch io.Error { reason: :busy, .. } {
    fail Refusal.taken
  }
}

// Returns the settle time in the last run's mark, if it left one.
fn wait_for_last_run(folder: Path, settle_time: Duration) -> Duration? {
  claim before io.read_text(path, _) { path == mark_in(folder) }

  // Either there's no mark, or it has slept for as long as the mark says, and for this run's own
  // settle time.
  claim if succeeds {
    io.read_text failed io.Error { reason: :missing, .. }
      or (last io.read_text returned text
        and seconds_in(text) is some(seconds)
        and any pause(time) returned _ {
          time >= Duration.from_seconds(seconds) and time >= settle_time
        })
  }

  // Both runs' settle times have passed since the last repair that sent anything ended.
  claim before read_last_sent(read_in) { read_in == folder }
  claim if succeeds {
    last read_last_sent returned noted and match noted {
      none => true
      some(sent) => has_passed(settle_time, sent.ended)
        and has_passed(Duration.from_seconds(sent.settle_seconds), sent.ended)
    }
  }

  marked = read_mark(mark_in(folder))
  left = read_last_sent(folder)?.time_left(settle_time, Clock.now()) else 0s
  if marked is none and left <= 0s { return none }

  wait = if marked is some(time) { max(max(time, settle_time), left) } else { left }
  Log.line("catch-up: waiting {wait.round_up(1s)} for the last run's deliveries to settle")
  pause(wait)
  marked
}

fn pause(time: Duration) {
  if tasks.sleep(time) is not :woke { fail Refusal.interrupted }
}

// Call this only if this run's reads have shown that none of its deliveries can still change a
// record.
pub fn Turn.mark_settled(self, has_sent: Bool) {
  claim before io.remove(_, _) { not has_sent or has_noted_end(@folder) }
  claim before save_last_sent(_, ended, time) { Clock.now returned ended and time == @settle_time }

  if has_sent { save_last_sent(@folder, Clock.now(), @settle_time) }
  io.remove(mark_in(@folder))
}

fn save_last_sent(folder: Path, ended: Moment, settle_time: Duration) {
  sent = LastSent { ended, settle_seconds: settle_time.seconds() }
  io.save(last_sent_in(folder), json.encode(sent) + "\n")
}

fn read_last_sent(folder: Path) -> LastSent? {
  // Only a file that isn't there is taken to mean that nothing was sent.
  claim before io.read(path, _) { path == last_sent_in(folder) }
  claim if succeeds and result is none { io.read failed io.Error { reason: :missing, .. } }

  saved = io.read(last_sent_in(folder)) catch io.Error { reason: :missing, .. } { return none }
  json.decode_saved<LastSent>(saved) catch e { fail Refusal.damaged_last_sent(e) }
}

// Replaces what earlier runs left unseen, even after Ctrl-C.
pub fn Turn.remember(self, unseen: Unseen) {
  claim if succeeds {
    any io.save(path, _, is_durable) returned _ { path == unseen_in(@folder) and is_durable }
  }

  as_cleanup(() => io.save(unseen_in(@folder), unseen.saved_form()))
}

fn read_unseen(folder: Path) -> Unseen {
  // Only a file that isn't there is taken to mean that nothing is remembered.
  claim before io.read(path, _) { path == unseen_in(folder) }
  claim if succeeds {
    io.read failed io.Error { reason: :missing, .. }
      or (last json.decode_saved<Unseen> returned saved and identical(saved, result))
  }

  saved = io.read(unseen_in(folder)) catch io.Error { reason: :missing, .. } {
    return Unseen { customers: Map() }
  }

  json.decode_saved<Unseen>(saved) catch e { fail Refusal.damaged_unseen(e) }
}

fn read_by_hand(folder: Path) -> ByHand {
  // Only a file that isn't there is taken to mean that nothing was settled.
  claim before io.read(path, _) { path == by_hand_in(folder) }
  claim if succeeds {
    io.read failed io.Error { reason: :missing, .. }
      or (last json.decode_saved<ByHand> returned saved and identical(saved, result))
  }

  saved = io.read(by_hand_in(folder)) catch io.Error { reason: :missing, .. } {
    return ByHand { customers: Map() }
  }

  json.decode_saved<ByHand>(saved) catch e { fail Refusal.damaged_by_hand(e) }
}

// Whether none of these events was found among those that are remembered.
spec fn has_checked(given: [Shipment]) -> Bool {
  last read_unseen returned earlier and every entry in given {
    every event in entry.events { not earlier.of(entry).has(event.id) }
  }
}

spec fn has_noted_end(folder: Path) -> Bool {
  any io.save(path, _, is_durable) returned _ { path == last_sent_in(folder) and is_durable }
}

// Whether this long has passed since `start`, by the clock and any pause after it was read.
spec fn has_passed(time: Duration, start: Moment) -> Bool {
  time <= 0s
    or last Clock.now returned now
      and (now - start >= time
        or any pause(paused) returned _ { paused >= time or paused >= time - (now - start) })
}

spec fn seconds_in(mark: [u8]) -> Int? { parsed_int(mark.trim()) }

fn lock_in(folder: Path) -> Path { "{folder}/" }
fn mark_in(folder: Path) -> Path { "{folder}/unsettled" }
fn last_sent_in(folder: Path) -> Path { "{folder}/last-sent.json" }
fn unseen_in(folder: Path) -> Path { "{folder}/unseen.json" }
fn by_hand_in(folder: Path) -> Path { "{folder}/settled-by-hand.json" }

fn read_mark(mark: Path) -> Duration? {
  text = io.read_text(mark) catch io.Error { reason: :missing, .. } { return none }
  seconds = text.trim().to_int() else fail Refusal.damaged_mark
  if seconds < 0 { fail Refusal.damaged_mark }
  Duration.from_seconds(seconds)
}
