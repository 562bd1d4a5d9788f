// The wait for an earlier repair's deliveries to settle, before a run reads any record.
//
// A run that finds a mark, as after a crash, waits as long as that says. Another read may lag
// behind the one that confirmed a delivery, so it also waits for what's left of the settle time
// since the last repair that sent anything. Either wait goes by its own settle time, if that's
// longer.
import io
import tasks
import ./state_files { File, LastSent, read_last_sent, read_mark, seconds_in }

pub type Interrupted {}

Interrupted is Shown {
  fn text(self) -> LogLine { "the wait for an earlier run's deliveries was interrupted" }
}

// Returns the settle time in the last run's mark, if it left one.
pub fn wait(folder: Path, settle_time: Duration) -> Duration? {
  claim before io.read_text(path, _) { path == File.mark.path_in(folder) }

  // Either there's no mark, or it has slept for as long as the mark says, and for this run's own
  // settle time.
  claim if succeeds {
    io.read_text failed io.Error { reason: :missing, .. }
      or (last io.read_text returned text
        and seconds_in(text) is some(seconds)
        and any pause(time) returned _ {
          time >= Duration.from_seconds(seconds) and time >= settle_time
        })
  }

  // Both runs' settle times have passed since the last repair that sent anything ended.
  claim before read_last_sent(read_in) { read_in == folder }
  claim if succeeds {
    last read_last_sent returned noted and match noted {
      none => true
      some(sent) => has_passed(settle_time, sent.ended)
        and has_passed(Duration.from_seconds(sent.settle_seconds), sent.ended)
    }
  }

  marked = read_mark(folder)
  left = if read_last_sent(folder) is some(sent) {
    time_left(sent, settle_time, Clock.now())
  } else {
    0s
  }

  if marked is none and left <= 0s { return none }

  longest = if marked is some(time) { max(max(time, settle_time), left) } else { left }
  Log.line("catch-up: waiting {longest.round_up(1s)} for the last run's deliveries to settle")
  pause(longest)
  marked
}

fn pause(time: Duration) {
  if tasks.sleep(time) is not :woke { fail Interrupted {} }
}

// If the clock has been put back to before the end, there's no telling how much time has passed.
fn time_left(sent: LastSent, settle_time: Duration, now: Moment) -> Duration {
  max(Duration.from_seconds(sent.settle_seconds), settle_time) - max(now - sent.ended, 0s)
}

// Whether this long has passed since `start`, by the clock and any pause after it was read.
spec fn has_passed(time: Duration, start: Moment) -> Bool {
  time <= 0s
    or last Clock.now returned now
      and (now - start >= time
        or any pause(paused) returned _ { paused >= time or paused >= time - (now - start) })
}
