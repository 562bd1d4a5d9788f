// The terms in the claims about a repair. Most are about the calls that it has made so far.
part of repair

// Whether a pause of the settle time has followed each uncertain delivery so far.
spec fn has_paused_after_uncertain(job: Job) -> Bool {
  after api.deliver returned :failed(:uncertain(_)) {
    any pause(time) returned _ { time >= job.customer.settle_time }
  }
}

// Whether the last read came after a pause of the settle time, and that after all that was
// accepted.
spec fn was_read_after_settling(job: Job) -> Bool {
  has_paused = after api.deliver returned :accepted {
    any pause(time) returned _ { time >= job.customer.settle_time }
  }

  has_paused and after pause returned _ { api.read_record returned _ }
}

// Whether there has been a pause of the settle time, and a read since every pause.
spec fn has_waited(job: Job) -> Bool {
  any pause(time) returned _ { time >= job.customer.settle_time }
    and after pause returned _ { api.read_record returned _ }
}

// Whether an event has been sent since the last read.
spec fn is_partway_through_plan() -> Bool {
  after api.read_record returned _ { api.deliver called }
}

// Whether any record so far has listed the event.
spec fn was_listed(id: Str) -> Bool {
  any api.read_record returned record { record.events.has(id) }
    or any api.glance returned :shows(record) { record.events.has(id) }
}

// Whether this has each event that a full read has listed, and none that no record did.
spec fn is_what_was_read(listed: Listed) -> Bool {
  (every id: Text { not listed.has(id) or was_listed(id) })
    and every api.read_record returned record { listed.has_all(record.events) }
}

// Whether the outcome lists what its obstacle keeps from the record as it was last read, apart from
// what another read has shown. With no obstacle, it lists nothing.
spec fn lists_what_is_missed(job: Job, outcome: Outcome) -> Bool {
  if outcome.ending is :no_path(obstacle) {
    last api.read_record returned record
      and (every at in outcome.missed {
        plan.is_missed(job.customer.rules, job.by_hand, job.shipment.events, record, obstacle, at)
      })
      and every at, event in job.shipment.events {
        not plan.is_missed(
          job.customer.rules, job.by_hand, job.shipment.events, record, obstacle, at,
        )
          or outcome.missed.has(at)
          or was_listed(event.id)
      }
  } else {
    outcome.missed.is_empty()
  }
}

// Whether the desk could bill each of these events, and not repeat one that the customer is known
// to have.
spec fn lists_nothing_paid(job: Job, missed: [Size]) -> Bool {
  every at in missed {
    at < job.shipment.events.size
      and not job.by_hand.has(job.shipment.events[at].id)
      and not job.remembered.has(job.shipment.events[at].id)
      and every api.read_record returned record {
        not record.events.has(job.shipment.events[at].id)
      }
  }
}

pub spec fn names_by_hand(job: Job, positions: [Size]) -> Bool {
  every at, event in job.shipment.events { positions.has(at) == job.by_hand.has(event.id) }
}

spec fn names_doubled(job: Job, record: Record, positions: [Size]) -> Bool {
  every at, event in job.shipment.events {
    positions.has(at) == (job.by_hand.has(event.id) and record.events.has(event.id))
  }
}

// Whether this is the plan that's chosen for the record, and is true of it.
spec fn is_plan_for(job: Job, record: Record, next: Plan) -> Bool {
  rules = job.customer.rules
  events = job.shipment.events
  next == plan.choose(rules, job.by_hand, events, record) and match next {
    :agrees => plan.agrees(rules, job.by_hand, events, record)
    :send(chosen) => plan.is_path(rules, job.by_hand, events, record, chosen)
      and plan.are_sendable(job.by_hand, events, record, chosen)
    :blocked(obstacle) => plan.is_obstacle(rules, job.by_hand, events, record, obstacle)
  }
}

// Whether an early read gave this record.
spec fn was_glimpsed(record: Record) -> Bool {
  any api.glance returned :shows(shown) { identical(shown, record) }
}

// Whether an early read has cut a wait short.
spec fn has_ended_early() -> Bool { wait_for_record returned some(_) }

// Whether the event was accepted, or its delivery was uncertain and a record then listed it.
spec fn has_arrived(events: [Event], at: Size) -> Bool {
  at < events.size
    and (send(at: at) returned :accepted
      or (send(at: at) returned :failed(:uncertain(_)) and was_listed(events[at].id)))
}

// Whether each uncertain delivery so far is named, or was missing from a later record that was
// fit to be judged.
spec fn names_uncertain(events: [Event], delivered: [Size], uncertain: Size?) -> Bool {
  after send(_, at) returned :failed(:uncertain(_)) {
    uncertain == at
      or delivered.has(at)
      or any assess returned found { at < events.size and not found.0.events.has(events[at].id) }
  }
}

// Whether the record has taken on each accepted event's status, or that of a later event which
// reached it.
spec fn shows_accepted_status(events: [Event], record: Record) -> Bool {
  every at, event in events {
    event.status is none or not send(at: at) returned :accepted or any later in at..events.size {
      events[later].status == record.status
        and (record.events.has(events[later].id) or has_arrived(events, later))
    }
  }
}

// Whether an accepted event gave the record another status, once the shipment had had the true one
// or the record had been found with it.
spec fn may_have_left_true_status(events: [Event]) -> Bool {
  goal = true_status(events)
  any at, event in events {
    send(at: at) returned :accepted
      and event.status is not none
      and event.status != goal
      and (any earlier in 0..at { events[earlier].status == goal } or any assess returned found {
        found.0.status == goal and plan.progress(events, found.0) <= at
      })
  }
}

spec fn is_in_order(positions: [Size]) -> Bool {
  every i in 0..positions.size {
    every j in 0..i { positions[j] < positions[i] }
  }
}

// Like `shows_accepted_status`, but about a list of what was delivered, and not about calls.
spec fn follows_status(events: [Event], record: Record, delivered: [Size]) -> Bool {
  every at, event in events {
    if event.status is not none and delivered.has(at) {
      any later in at..events.size {
        events[later].status == record.status
          and (record.events.has(events[later].id) or delivered.has(later))
      }
    }
  }
}
