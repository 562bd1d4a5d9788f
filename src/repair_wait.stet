// Reading a record that may be slow to show what was accepted. The wait for it ends early if the
// record comes to agree.
part of repair

const first_gap = 250ms

// Reads the record, and decides what it needs. If that may only be because the record is slow, it's
// given up to the settle time and read again.
fn assess(job: Job, edit ledger: Ledger) -> (Record, Plan) {
  // The ledger gains what the reads listed, and nothing else.
  claim every id: Text {
    not ledger.listed.has(id) or (old ledger.listed).has(id) or was_listed(id)
  }

  claim ledger.listed.has_all(old ledger.listed.latest.events)
    and ledger.listed.has_all(old ledger.listed.earlier)
  claim every api.read_record returned record { ledger.listed.has_all(record.events) }

  // It fails only for a reason that it met.
  claim succeeds or not has_ended_early()
  claim succeeds
    or fails Trouble.interrupted
    or fails Trouble.unreadable(_)
    or fails Trouble.not_shown(_)
  claim if fails Trouble.unreadable(_) { api.read_record failed _ }
  claim if fails Trouble.interrupted { api.read_record failed _ or pause failed _ }
  claim if fails Trouble.not_shown(id) {
    plan.is_in_history(job.shipment.events, id)
      and has_waited(job)
      and last api.read_record returned record
      and not record.events.has(id)
  }

  // The plan is for the last record that was read, and that has had its time or doesn't need it.
  claim if succeeds {
    identical(ledger.listed.latest, result.0) and is_judged_record(result.0)
  }

  claim if succeeds { is_plan_for(job, result.0, result.1) }
  claim if succeeds and has_ended_early() {
    result.1 is :agrees
      and every at in ledger.delivered { result.0.events.has(job.shipment.events[at].id) }
  }

  claim if succeeds and is_in_order(ledger.delivered) {
    follows_status(job.shipment.events, result.0, ledger.delivered)
      or (not has_ended_early() and has_waited(job))
  }

  claim if succeeds and result.1 is :blocked(_) {
    every at, event in job.shipment.events {
      if ledger.delivered.has(at) and job.customer.rules.essential.has(event.kind) {
        result.0.events.has(event.id)
      }
    }
  }

  events = job.shipment.events
  record = read_record(job)
  ledger.listed.note(record)
  next = job.plan_for(record)
  is_up_to_date = match next {
    :agrees => has_latest_status(events, record, ledger.delivered)
    :send(_) => plan.progress(events, record) >= ledger.reached
      and has_latest_status(events, record, ledger.delivered)
    :blocked(_) => plan.progress(events, record) >= ledger.reached and ledger.delivered.is_empty()
  }

  if is_up_to_date { return (record, next) }

  ahead = statuses_from(record.status, statuses_given(events, ledger))
  if wait_for_record(job, ledger, ahead) is some(early) {
    ledger.listed.note(early)
    return (early, :agrees)
  }

  settled = read_record(job)
  ledger.listed.note(settled)
  for at in ledger.delivered {
    if job.customer.rules.is_essential(events[at]) and not settled.events.has(events[at].id) {
      fail Trouble.not_shown(events[at].id)
    }
  }

  // A plan from a record that still lags behind would send its events again.
  revised = job.plan_for(settled)
  if revised is not :agrees and plan.progress(events, settled) < ledger.reached {
    fail Trouble.not_shown(events[ledger.reached - 1].id)
  }

  (settled, revised)
}

// Waits for the settle time, unless an early read finds that the record agrees and has caught up,
// and then returns that record. `statuses` has those that it may have or take on, in their order.
fn wait_for_record(job: Job, ledger: Ledger, statuses: [Status]) -> Record? {
  claim succeeds or fails Trouble.interrupted
  claim succeeds or pause failed _
  claim api.deliver never called
  claim if succeeds and result is none {
    any pause(time) returned _ { time >= job.customer.settle_time }
  }

  claim if succeeds and result is some(record) {
    was_glimpsed(record) and has_caught_up(job, ledger, record)
  }

  // The reads go on beside the pause, so a slow one can't make it any longer.
  (is_over, early) = tasks.race(
    () => {
      pause(job.customer.settle_time) catch _ { return false }
      true
    },
    () => read_early(job, ledger, statuses),
  )

  match early {
    :caught_up(record) => return record
    :stopped(quiet_until) => {
      if not is_over { fail Trouble.interrupted }
      requested = quiet_until - Clock.monotonic()
      if requested > 0s { pause(requested) }
    }
  }

  none
}

// `quiet_until` is when the wait that the system last asked for is over.
type EarlyReads = caught_up(Record) | stopped(quiet_until: MonotonicTime)

// Reads the record at doubling gaps, until it has caught up or this task is canceled.
fn read_early(job: Job, ledger: Ledger, statuses: [Status]) -> EarlyReads {
  var gap = first_gap, requested = 0s, quiet_until = Clock.monotonic(), ahead = copy statuses
  while tasks.sleep(max(gap, requested)) is :woke {
    gap = gap * 2
    requested = 0s
    match api.glance(job.customer.system, job.shipment.id) {
      :shows(record) => {
        ahead = statuses_from(record.status, ahead)
        if has_caught_up(job, ledger, record) and not may_yet_leave(record.status, ahead) {
          return :caught_up(record)
        }
      }
      :nothing(requested_wait) => {
        requested = requested_wait
        if requested <= patience.longest_requested_wait {
          quiet_until = Clock.monotonic() + requested
        }
      }
    }
  }

  :stopped(quiet_until)
}

fn has_caught_up(job: Job, ledger: Ledger, record: Record) -> Bool {
  events = job.shipment.events
  ledger.delivered.all(at => record.events.has(events[at].id))
    and plan.progress(events, record) >= ledger.reached
    and has_latest_status(events, record, ledger.delivered)
    and job.plan_for(record) is :agrees
}
