// The customers' systems as they behave on a good day, and on a bad one. They check the project's
// rules at every call, and share no logic with the program.
import json { Json }
import server/scenarios { FakeResponse, PeerRequest, Peers }
import ./history { Event, Shipment }
import ./rules { Rules }
import ./samples { events_of }

pub data FakeRecord { status: Text, events: List<Text> }
pub FakeRecord is Json

// What goes wrong with one delivery.
pub type Mishap =
  | lost_request
  | lost_reply
  | error_after_accepting
  | busy(retry_after_seconds: Int)
  | overtaken_by(Size)  // the carrier's live notification of this event arrives just before it

// An answer that has no effect, and asks for a wait before the next call.
pub data Rebuff { status: Int, retry_after_seconds: Int }

// A system takes this many calls in any such period, and answers the rest with a 429.
pub data Limit { calls: Size, per: Duration }

// How long a record takes to list an event that was accepted, and to take on its status.
pub data Lag { listing: Duration = 0s, status: Duration = 0s }

pub const for_good = 1000h

// An event that was accepted, and the status that its record had until then.
pub data Arrival { event: Event, time: MonotonicTime, status_before: Text }

pub shared data Systems {
  rules: Map<Text, Rules> = Map(),             // by customer
  shipments: Map<Text, Shipment> = Map(),      // what really happened
  by_hand: Set<(Text, Text)> = Set(),          // the shipments and events that the desk has settled
  records: Map<Text, FakeRecord> = Map(),      // what the systems believe
  calls: List<Text> = [],                      // such as "read S1" and "send S1 e2"
  bodies: List<Text> = [],                     // of the deliveries, as they were sent
  stale_replies: List<FakeRecord> = [],        // what the next reads show, in place of the record
  read_errors: List<Bool> = [],                // whether each of the next reads gets a 500
  archived: Set<Text> = Set(),                 // the shipments whose records are no longer shown
  unreadable: Set<Text> = Set(),               // the shipments whose reads always get an error
  jammed: Set<Text> = Set(),                   // the shipments whose deliveries always get an error
  mishaps: List<Mishap?> = [],                 // for the next deliveries, in turn
  lags: Map<Text, Lag> = Map(),                // by event id
  arrivals: Map<Text, List<Arrival>> = Map(),  // by shipment
  copies: List<Duration> = [0s],               // how far each is behind, as they answer in turn
  rebuffs: List<Rebuff?> = [],                 // for the next calls of either kind, in turn
  closed_until: MonotonicTime? = none,         // when the last rebuff's wait is over
  limits: Map<Text, Limit> = Map(),            // by customer
  taken: List<(Text, MonotonicTime)> = [],     // each call within a limit, with its customer
  over_limit: Size = 0,                        // how many calls weren't
}

pub Systems is Peers {
  fn respond(edit self, request: PeerRequest) -> FakeResponse {
    [method, "shipments", id, ..] = request.route else panic("no such route")
    expect @shipments[id].customer == request.peer  // Nobody hears of another's shipments.
    if @closed_until is some(time) { expect Clock.monotonic() >= time }
    if @limits.get(request.peer) is some(limit) and not @admit(request.peer, limit) {
      return FakeResponse { status: 429, headers: [("retry-after", "1")] }
    }

    if not @rebuffs.is_empty() and @rebuffs.remove(0) is some(rebuff) { return @turn_away(rebuff) }
    if method == "GET" { @show(id) } else { @receive(id, request) }
  }
}

fn Systems.admit(edit self, customer: Str, limit: Limit) -> Bool {
  now = Clock.monotonic()
  has_room =
    @taken.count(((name, time)) => name == customer and now - time < limit.per) < limit.calls
  if has_room { @taken.push((customer, now)) } else { @over_limit += 1 }
  has_room
}

fn Systems.turn_away(edit self, rebuff: Rebuff) -> FakeResponse {
  @closed_until = Clock.monotonic() + 1s * rebuff.retry_after_seconds
  FakeResponse { status: rebuff.status, headers: [("retry-after", "{rebuff.retry_after_seconds}")] }
}

fn Systems.show(edit self, id: Str) -> FakeResponse {
  @calls.push("read {id}")
  if not @read_errors.is_empty() and @read_errors.remove(0) { return FakeResponse { status: 500 } }
  if @unreadable.has(id) { return FakeResponse { status: 500 } }
  if @archived.has(id) { return FakeResponse { status: 410 } }
  if not @stale_replies.is_empty() {
    return FakeResponse { body: json.encode(@stale_replies.remove(0)) }
  }

  behind = @copies.remove(0)
  @copies.push(behind)
  record = @visible_record(id, behind) else return FakeResponse { status: 404 }
  FakeResponse { body: json.encode(record) }
}

// Returns the record without the changes that it's still too early to show.
pub fn Systems.visible_record(self, id: Str, behind: Duration = 0s) -> FakeRecord? {
  var record = try @records.get(id), is_status_shown = false
  arrivals = @arrivals.get(id) else return record
  for arrival in reverse arrivals {
    lag = @lags.get(arrival.event.id) else Lag {}
    age = Clock.monotonic() - behind - arrival.time
    if age < lag.listing { record.events.retain(listed => listed != arrival.event.id) }
    if arrival.event.status is not none and age >= lag.status { is_status_shown = true }
    if not is_status_shown { record.status = arrival.status_before }
  }

  if record.status == "" { none } else { record }
}

fn Systems.receive(edit self, id: Str, request: PeerRequest) -> FakeResponse {
  expect request.route[0] == "POST" and request.route[3] == "events"
  event = json.try_decode<Event>(request.body) else panic("the body isn't an event")
  @calls.push("send {id} {event.id}")
  @bodies.push(request.body.utf8_lossy())

  // The event really happened, nothing from it onward has arrived, and no essential one is skipped
  // unless it was settled by hand. One that was never arrives, and nor does an internal one.
  expect not @by_hand.has((id, event.id)) and not event.is_internal
  history = copy @shipments[id].events
  at = history.find(event) else panic("{event.id} never happened")
  var record = @records.get(id) else FakeRecord { status: "", events: [] }
  expect not history[at..].any(later => record.events.has(later.id))
  essential = @rules[request.peer].essential
  expect history[..at].all(
    earlier => record.events.has(earlier.id)
      or not essential.has(earlier.kind)
      or @by_hand.has((id, earlier.id))
  )

  if @jammed.has(id) { return FakeResponse { status: 500 } }

  mishap = if @mishaps.is_empty() { none } else { @mishaps.remove(0) }
  if mishap is some(:lost_request) { return FakeResponse { status: 0 } }
  if mishap is some(:busy(seconds)) {
    return FakeResponse { status: 429, headers: [("retry-after", "{seconds}")] }
  }

  if mishap is some(:overtaken_by(live)) {
    record.apply(history[live])
    @records[id] = record
    return FakeResponse { status: 409 }
  }

  if not is_allowed(@rules[request.peer], record.status, event) {
    return FakeResponse { status: 409 }
  }

  arrival = Arrival { event, time: Clock.monotonic(), status_before: record.status }
  @arrivals.get_or_insert(id, []).push(arrival)
  record.apply(event)
  @records[id] = record
  match mishap {
    some(:lost_reply) => FakeResponse { status: 0 }
    some(:error_after_accepting) => FakeResponse { status: 500 }
    else => FakeResponse { status: 201 }
  }
}

fn FakeRecord.apply(edit self, event: Event) {
  if event.status is some(status) { @status = status }
  @events.push(event.id)
}

// `status` is empty if there's no record.
fn is_allowed(rules: Rules, status: Str, event: Event) -> Bool {
  match event.status {
    none => status != ""
    some(next) if status == "" => rules.first.has(next)
    some(next) => rules.changes.has(status) and rules.changes[status].has(next)
  }
}

// Adds a shipment whose record has the events at the positions in `has`.
pub fn Systems.add(edit self, id: Str, customer: Str, history: Str, has: [Size] = []) {
  events = events_of(history)
  @shipments[id] = Shipment { id, customer, events }
  if has.filter_map(at => events[at].status).last() is some(status) {
    @records[id] = FakeRecord { status, events: has.map(at => "{events[at].id}") }
  }
}

pub fn Systems.lose_records(edit self) {
  @records = Map()
  @arrivals = Map()
}

// Returns the ids of the events that a system really has, whatever its reads show.
pub fn Systems.arrived(self, id: Str) -> List<Text> { @records.get(id)?.events else [] }

pub fn Systems.deliveries(self) -> List<Text> { @calls.filter(call => call.starts_with("send")) }
