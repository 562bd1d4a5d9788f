// The four files in the state folder, and what's written in each. A file that isn't there says that
// there's nothing to keep. No other failure to read one is taken for that.
import io
import json { Json }
import ./by_hand { ByHand }
import ./unseen { Unseen }

pub table File | file_name: LogLine {
  mark         | "unsettled"  // a repair's settle time, while its deliveries may be on their way
  last_sent    | "last-sent.json"
  unseen       | "unseen.json"
  by_hand      | "settled-by-hand.json"
}

// Each name is spelled out, since one that was filled in would be held to the rules for data.
pub fn File.path_in(self, folder: Path) -> Path {
  match self {
    :mark => "{folder}/unsettled"
    :last_sent => "{folder}/last-sent.json"
    :unseen => "{folder}/unseen.json"
    :by_hand => "{folder}/settled-by-hand.json"
  }
}

pub type Damage = not_seconds | not_its_json(File, json.Error)

Damage is Shown {
  fn text(self) -> LogLine {
    match self {
      :not_seconds =>
        "the file `{File.mark.file_name}` in the state folder isn't a number of seconds"
      :not_its_json(file, e) => "the file `{file.file_name}` in the state folder is damaged: {e}"
    }
  }
}

// ## The mark

pub fn read_mark(folder: Path) -> Duration? {
  text = io.read_text(File.mark.path_in(folder)) catch io.Error { reason: :missing, .. } {
    return none
  }

  seconds = text.trim().to_int() else fail Damage.not_seconds
  if seconds < 0 { fail Damage.not_seconds }
  Duration.from_seconds(seconds)
}

pub fn save_mark(folder: Path, settle_time: Duration) {
  io.save(File.mark.path_in(folder), "{settle_time.seconds()}\n")
}

pub fn remove_mark(folder: Path) { io.remove(File.mark.path_in(folder)) }

// ## The files in JSON

// A time by which the last repair that may have sent anything had ended, and its settle time.
pub data LastSent { ended: Moment, settle_seconds: Size }

LastSent is Json { is_saved = true }

pub fn read_last_sent(folder: Path) -> LastSent? {
  claim before io.read(path, _) { path == File.last_sent.path_in(folder) }
  claim if succeeds and result is none { was_missing() }

  read_json<LastSent>(folder, :last_sent)
}

pub fn read_unseen(folder: Path) -> Unseen {
  claim before io.read(path, _) { path == File.unseen.path_in(folder) }
  claim if succeeds { was_missing() or was_decoded(result) }

  read_json<Unseen>(folder, :unseen) else Unseen { customers: Map() }
}

pub fn read_by_hand(folder: Path) -> ByHand {
  claim before io.read(path, _) { path == File.by_hand.path_in(folder) }
  claim if succeeds { was_missing() or was_decoded(result) }

  read_json<ByHand>(folder, :by_hand) else ByHand { customers: Map() }
}

fn read_json<T: Json + Owned>(folder: Path, file: File) -> T? {
  saved = io.read(file.path_in(folder)) catch io.Error { reason: :missing, .. } { return none }
  json.decode_saved<T>(saved) catch e { fail Damage.not_its_json(file, e) }
}

pub fn save_last_sent(folder: Path, ended: Moment, settle_time: Duration) {
  sent = LastSent { ended, settle_seconds: settle_time.seconds() }
  io.save(File.last_sent.path_in(folder), json.encode(sent) + "\n")
}

pub fn save_unseen(folder: Path, unseen: Unseen) {
  io.save(File.unseen.path_in(folder), unseen.saved_form())
}

pub fn save_by_hand(folder: Path, by_hand: ByHand) {
  io.save(File.by_hand.path_in(folder), by_hand.saved_form())
}

// ## Terms for the claims

spec fn was_missing() -> Bool { io.read failed io.Error { reason: :missing, .. } }

spec fn was_decoded<T: Json + Owned + Copy>(value: T) -> Bool {
  last json.decode_saved<T> returned saved and identical(saved, value)
}

pub spec fn seconds_in(mark: [u8]) -> Int? { parsed_int(mark.trim()) }

// Whether the file has been saved, in a way that outlasts a power cut.
pub spec fn was_saved(folder: Path, file: File) -> Bool {
  any io.save(path, _, is_durable) returned _ { path == file.path_in(folder) and is_durable }
}
