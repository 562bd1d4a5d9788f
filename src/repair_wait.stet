// The wait for a record to show what was accepted, which ends early if the record comes to agree.
part of repair

const first_gap = 250ms

// Waits for the settle time, unless an early read finds that the record agrees and has caught up,
// and then returns that record. `statuses` has those that it may have or take on, in their order.
fn wait_for_record(job: Job, ledger: Ledger, statuses: [Status]) -> Record? {
  claim succeeds or fails Trouble.interrupted
  claim api.deliver never called
  claim if succeeds and result is none {
    any pause(time) returned _ { time >= job.customer.settle_time }
  }

  claim if succeeds and result is some(record) {
    was_glimpsed(record) and has_caught_up(job, ledger, record)
  }

  // The reads go on beside the pause, so a slow one can't make it any longer.
  (is_over, early) = tasks.race(
    () => {
      pause(job.customer.settle_time) catch _ { return false }
      true
    },
    () => read_early(job, ledger, statuses),
  )

  match early {
    :caught_up(record) => return record
    :stopped(quiet_until) => {
      if not is_over { fail Trouble.interrupted }
      requested = quiet_until - Clock.monotonic()
      if requested > 0s { pause(requested) }
    }
  }

  none
}

// `quiet_until` is when the wait that the system last asked for is over.
type EarlyReads = caught_up(Record) | stopped(quiet_until: MonotonicTime)

// Reads the record at doubling gaps, until it has caught up or this task is canceled.
fn read_early(job: Job, ledger: Ledger, statuses: [Status]) -> EarlyReads {
  var gap = first_gap, requested = 0s, quiet_until = Clock.monotonic(), ahead = copy statuses
  while tasks.sleep(max(gap, requested)) is :woke {
    gap = gap * 2
    requested = 0s
    match api.glance(job.customer.system, job.shipment.id) {
      :shows(record) => {
        ahead = statuses_from(record.status, ahead)
        if has_caught_up(job, ledger, record) and not may_yet_leave(record.status, ahead) {
          return :caught_up(record)
        }
      }
      :nothing(requested_wait) => {
        requested = requested_wait
        if requested <= patience.longest_requested_wait {
          quiet_until = Clock.monotonic() + requested
        }
      }
    }
  }

  :stopped(quiet_until)
}

fn has_caught_up(job: Job, ledger: Ledger, record: Record) -> Bool {
  events = job.shipment.events
  ledger.delivered.all(at => record.events.has(events[at].id))
    and plan.progress(events, record) >= ledger.reached
    and has_latest_status(events, record, ledger.delivered)
    and job.plan_for(record) is :agrees
}

// Leaves out the statuses that a record must have passed through, if it now has this one.
fn statuses_from(status: Status, statuses: [Status]) -> List<Status> {
  statuses[(statuses.find(status) else 0)..]
}

// A record that has yet to leave its status looks just like one that's back at it.
fn may_yet_leave(status: Status, statuses: [Status]) -> Bool {
  first = statuses.find(status) else return false
  statuses[first..].any(later => later != status)
}
