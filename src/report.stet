// Tells the support desk how each shipment ended.
import printf
import ./history { Shipment }
import ./plan { Obstacle }
import ./repair { Ending, Outcome, Trouble }

// A run exits with the highest code of any of its shipments, and at least 1 if any is doubled.
table Group  | label: Str           | exit_code: u8 {
  agrees     | "agrees"             | 0
  behind     | "behind"             | 1
  no_path    | "no acceptable path" | 1
  unfinished | "unfinished"         | 3
}

table group_of(ending: Ending) -> Group {
  :agrees(_)     => :agrees
  :would_send(_) => :behind
  :no_path(_)    => :no_path
  :unfinished(_) => :unfinished
}

// The words that README.md gives for each ending.
spec fn verdict(ending: Ending) -> Str {
  match ending {
    :agrees(_) => "agrees"
    :would_send(_) => "behind"
    :no_path(_) => "no acceptable path"
    :unfinished(_) => "unfinished"
  }
}

pub fn exit_code(outcomes: [Outcome]) -> u8 {
  claim result
    == if any outcome in outcomes { outcome.ending is :unfinished(_) } {
      3
    } else if every outcome in outcomes {
      outcome.ending is :agrees(_) and outcome.doubled.is_empty()
    } {
      0
    } else {
      1
    }

  code = outcomes.map(outcome => group_of(outcome.ending).exit_code).max() else 0
  if outcomes.any(outcome => not outcome.doubled.is_empty()) { max(code, 1) } else { code }
}

// Returns a line for each shipment, and then the totals. The two lists are in the same order.
pub fn text(shipments: [Shipment], outcomes: [Outcome]) -> Text {
  require shipments.size == outcomes.size

  // Each shipment has one line, in its place, which is made from its own outcome.
  claim is_whole_lines(result) and lines_of(result).size == shipments.size + 1
  claim every index, shipment in shipments {
    lines_of(result)[index] == safe_line(shipment, outcomes[index]).bytes
  }

  var report = ""
  for index, shipment in shipments { add_line(edit report, safe_line(shipment, outcomes[index])) }

  add_line(edit report, totals(outcomes))
  report
}

spec fn is_whole_lines(report: [u8]) -> Bool { report.size == 0 or report[report.size - 1] == '\n' }

spec fn lines_of(report: [u8]) -> [[u8]] {
  opaque

  if report.size == 0 { [] } else { report[..report.size - 1].parts('\n') }
}

fn add_line(edit report: Text, next: Str) {
  proved require is_whole_lines(report) and not next.has('\n')
  claim is_whole_lines(report) and lines_of(report) == lines_of(old report) + [next.bytes]

  proof parts_join(report.bytes[..max(report.size - 1, 0)], '\n', next)
  report.add(next)
  report.add("\n")
}

// A line may quote a customer's system, which mustn't be able to add lines of its own.
fn safe_line(shipment: Shipment, outcome: Outcome) -> Text {
  claim not result.has('\n')

  printf.replace_control_chars(line(shipment, outcome))
}

fn line(shipment: Shipment, outcome: Outcome) -> Text {
  claim result.starts_with("{shipment.id} ({shipment.customer}): {verdict(outcome.ending)}")
  claim if outcome.uncertain is some(at) {
    result.ends_with("; may have arrived: {shipment.events[at].id}")
  }

  heading = "{shipment.id} ({shipment.customer}): {group_of(outcome.ending).label}"
  var summary = match outcome.ending {
    :agrees(_) => heading
    :would_send(positions) => "{heading}: would send {event_ids(shipment, positions)}"
    :no_path(obstacle) => "{heading}: {describe_obstacle(obstacle)}"
    :unfinished(trouble) => "{heading}: {describe_trouble(shipment, trouble)}"
  }

  if not outcome.delivered.is_empty() {
    summary.add("; sent {event_ids(shipment, outcome.delivered)}")
  }

  if not outcome.by_hand.is_empty() {
    summary.add("; by hand: {event_ids(shipment, outcome.by_hand)}")
  }

  if not outcome.doubled.is_empty() {
    summary.add("; doubled: {event_ids(shipment, outcome.doubled)}")
  }

  if outcome.uncertain is some(at) { summary.add("; may have arrived: {shipment.events[at].id}") }
  summary
}

fn event_ids(shipment: Shipment, positions: [Size]) -> Text {
  positions.map(at => shipment.events[at].id).join(", ")
}

fn describe_obstacle(obstacle: Obstacle) -> Text {
  match obstacle {
    :unknown_event(id) => "the record has event {id}, which isn't in the history"
    :missed_essential(id) => "the record lacks essential event {id}, and already has a later one"
    :internal_essential(id) => "the record lacks essential event {id}, which is internal"
    :before_any_status(id) => "the record lacks essential event {id}, which comes before any status"
    :no_route => "the allowed changes don't lead from the record's status to the true one"
  }
}

fn describe_trouble(shipment: Shipment, trouble: Trouble) -> Text {
  match trouble {
    :unreadable(:unavailable(reason) | :unusable(reason)) => "can't read the record: {reason}"
    :refused(at, reason) => "the system refused {shipment.events[at].id}: {reason}"
    :undelivered(at, reason) => "can't deliver {shipment.events[at].id}: {reason}"
    :not_shown(id) => "the system accepted {id}, but its record doesn't show it"
    :not_tried => "not tried, since the system seems to be down"
    :interrupted => "the run was interrupted"
  }
}

fn totals(outcomes: [Outcome]) -> Text {
  claim not result.has('\n')

  var totals = outcomes.size.with_noun("shipment", "shipments")
  for group in Group.all {
    count = outcomes.count(outcome => group_of(outcome.ending) == group)
    if count > 0 { totals.add("; {group.label}: {count.with_commas()}") }
  }

  doubled = outcomes.count(outcome => not outcome.doubled.is_empty())
  if doubled > 0 { totals.add("; doubled: {doubled.with_commas()}") }
  totals
}
