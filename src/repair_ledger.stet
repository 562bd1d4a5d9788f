// What a repair keeps track of as it goes. Nothing here makes a call.
part of repair

type Ledger {
  delivered: List<Size> = [],    // this run's events that are known to have arrived
  uncertain: Size? = none,       // one more that may have, until a read settles that
  reached: Size = 0,             // the system is known to have the event just before this position
  setback: Setback? = none,      // the last delivery, if it failed and nothing has moved since
  listed: Listed = Listed {},    // what the reads have shown
  status_before: Status = none,  // the record's, before any event of this run had arrived
  found_true_at: Size? = none,   // how far the record had got when it first had the true status
}

// Counts the uncertain event as delivered, if the last read listed it.
fn Ledger.confirm(edit self, events: [Event]) {
  if @uncertain is some(at) and @listed.latest.events.has(events[at].id) {
    @delivered.push(at)
    @uncertain = none
  }
}

// Call this once the last read is fit to be judged. `progress` is how far its record has got.
fn Ledger.note_judged(edit self, events: [Event], progress: Size) {
  @confirm(events)
  @uncertain = none  // The record has had its time, so what it doesn't list didn't arrive.
  if progress > @reached { @setback = none }
}

// Notes the record that a plan starts from.
fn Ledger.note_plan(edit self, events: [Event], status: Status, progress: Size) {
  @reached = progress
  if @delivered.is_empty() { @status_before = status }
  if status == true_status(events) { @found_true_at = min(@found_true_at else progress, progress) }
}

fn Ledger.note_accepted(edit self, at: Size) {
  @delivered.push(at)
  @reached = at + 1
  @setback = none
}

fn Ledger.note_failed(edit self, at: Size, failure: Failure) -> Setback {
  if failure is :uncertain(_) { @uncertain = at }
  latest = Setback { at, failure, count: (@setback?.count else 0) + 1 }
  @setback = latest
  latest
}

// Returns the ids of this run's and earlier runs' accepted events that the last read lacked.
fn Ledger.unseen(self, job: Job) -> Set<Text> {
  claim every id in job.remembered { result.has(id) or @listed.latest.events.has(id) }
  claim every at in @delivered {
    id = job.shipment.events[at].id
    result.has(id) or @listed.latest.events.has(id)
  }

  var unseen = job.remembered.difference(@listed.latest.events)
  for at in @delivered {
    id = job.shipment.events[at].id
    if not @listed.latest.events.has(id) { unseen.add(id) }
  }

  unseen
}

// ## What the reads have shown

// A record as it was last read, and the ids of the events that it had at any read before that.
type Listed { latest: Record = Record {}, earlier: Set<Text> = Set() }

spec fn Listed.has(self, id: Str) -> Bool { @latest.events.has(id) or @earlier.has(id) }

spec fn Listed.has_all(self, ids: Set<Text>) -> Bool {
  every id in ids { @has(id) }
}

fn Listed.note(edit self, record: Record) {
  @earlier.add_all(@latest.events)
  @latest = record
}

// ## When to try again

// The latest of `count` failed deliveries, between which the record made no progress.
type Setback { at: Size, failure: Failure, count: Int }

const max_refusals = 2  // The first may only mean that the record changed after it was read.

fn Setback.asks_too_much(self) -> Bool {
  @failure.excuse().requested_wait > patience.longest_requested_wait
}

fn Setback.is_final(self) -> Bool {
  max_count = if @failure is :refused(_) { max_refusals } else { patience.max_attempts }
  @count >= max_count or @asks_too_much()
}

// Returns how long to wait before the record is read again.
fn Setback.wait(self, settle_time: Duration) -> Duration {
  delay = if @asks_too_much() { 0s } else { max(@failure.excuse().requested_wait, 1s * @count) }

  // An earlier read could miss an event that's still on its way, which would then arrive twice.
  if @failure is :uncertain(_) { return max(settle_time, delay) }
  if @is_final() { 0s } else { delay }
}

fn Setback.trouble(self) -> Trouble {
  reason = @failure.excuse().reason
  if @failure is :refused(_) { :refused(@at, reason) } else { :undelivered(@at, reason) }
}
