// Short ways for tests to write histories and rules.
import ./history { Event }
import ./rules { Rules }

// Each word is a status, or "$" for a charge, and ends with "!" if the event is internal. The
// events' ids are e0, e1 and so on.
pub fn events_of(words: Str) -> List<Event> {
  var events = List<Event>()
  for marked in words.words() {
    id = "e{events.size}"
    word = marked.trim_suffix("!")
    is_internal = marked.ends_with("!")
    events.push(
      if word == "$" {
        Event { id, kind: "charge", is_internal }
      } else {
        Event { id, kind: word, status: word, is_internal }
      }
    )
  }

  events
}

pub fn ids_of(words: Str) -> Set<Text> { Set.of(words.words().map(id => "{id}")) }

// Each word is an allowed change such as "a>b", or a first status such as ">a".
pub fn rules_of(words: Str, essential: Str = "charge") -> Rules {
  var rules = Rules { first: Set(), changes: Map(), essential: Set() }
  for kind in essential.words() { rules.essential.add(kind) }
  for word in words.words() {
    (before, some(next)) = word.cut('>') else panic("a change has a > in it")
    if before.is_empty() {
      rules.first.add(next)
    } else {
      rules.changes.get_or_insert(before, Set()).add(next)
    }
  }

  rules
}
