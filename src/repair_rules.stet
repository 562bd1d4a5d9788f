// The rules that `catch_up` claims. Each is about the calls that it has made so far.
part of repair

spec fn is_own_call(job: Job, system: api.System, id: Str) -> Bool {
  identical(system, job.customer.system) and id == job.shipment.id
}

// ## Before an event is sent

spec fn may_be_sent(job: Job, event: Event) -> Bool {
  job.shipment.events.has(event) and not event.is_internal and not job.by_hand.has(event.id)
}

spec fn is_after_all_accepted(at: Size) -> Bool {
  every send(_, earlier) returned delivery { delivery is not :accepted or earlier < at }
}

spec fn is_after_all_listed(job: Job, at: Size) -> Bool {
  last api.read_record returned record and plan.progress(job.shipment.events, record) <= at
}

spec fn is_after_all_remembered(job: Job, at: Size) -> Bool {
  every later in at..job.shipment.events.size {
    not job.remembered.has(job.shipment.events[later].id)
  }
}

// Whether it's in the plan for the record as it was last read, and all before it were accepted.
spec fn is_next_in_plan(job: Job, at: Size) -> Bool {
  last api.read_record returned record
    and plan.choose(job.customer.rules, job.by_hand, job.shipment.events, record) is :send(chosen)
    and chosen.has(at)
    and every earlier in chosen { earlier >= at or send(at: earlier) returned :accepted }
}

// Whether each essential event before `end` is in the record, was settled by hand or was accepted.
spec fn has_essentials_before(job: Job, end: Size) -> Bool {
  last api.read_record returned record and every earlier in 0..end {
    if job.customer.rules.essential.has(job.shipment.events[earlier].kind) {
      record.events.has(job.shipment.events[earlier].id)
        or job.by_hand.has(job.shipment.events[earlier].id)
        or send(at: earlier) returned :accepted
    }
  }
}

spec fn has_read_after_failure() -> Bool {
  after api.deliver returned :failed(_) { api.read_record returned _ }
}

// Whether the last read's status doesn't lag, or has had the settle time.
spec fn has_allowed_for_lag(job: Job) -> Bool {
  was_read_after_settling(job)
    or last api.read_record returned record and shows_accepted_status(job.shipment.events, record)
}

// ## Before the next round

// Whether the last plan, if there was one, was carried out to its end or to a failed delivery.
spec fn is_plan_over(job: Job) -> Bool {
  api.read_record never called
    or last send returned :failed(_)
    or (last api.read_record returned record
      and plan.choose(job.customer.rules, job.by_hand, job.shipment.events, record) is :send(chosen)
      and every at in chosen { send(at: at) returned :accepted })
}

// ## The verdicts

// Whether the early read that ended the wait came after the last delivery, and found a record that
// agrees, lists every event that was accepted, and has taken on their status.
spec fn has_caught_up_early(job: Job) -> Bool {
  after api.deliver returned _ { has_ended_early() }
    and last wait_for_record returned some(record)
    and plan.agrees(job.customer.rules, job.by_hand, job.shipment.events, record)
    and shows_accepted_status(job.shipment.events, record)
    and every send(_, at) returned delivery {
      delivery is not :accepted or record.events.has(job.shipment.events[at].id)
    }
}

spec fn has_read_after_sending() -> Bool {
  after api.deliver returned _ { api.read_record returned _ }
}

spec fn last_read_agrees(job: Job) -> Bool {
  last api.read_record returned record
    and plan.agrees(job.customer.rules, job.by_hand, job.shipment.events, record)
}

spec fn last_read_is_blocked_by(job: Job, obstacle: Obstacle) -> Bool {
  last api.read_record returned record
    and plan.choose(job.customer.rules, job.by_hand, job.shipment.events, record)
      == :blocked(obstacle)
    and plan.is_obstacle(job.customer.rules, job.by_hand, job.shipment.events, record, obstacle)
}

// What an earlier run had accepted mustn't be called missed.
spec fn names_nothing_remembered(job: Job, obstacle: Obstacle) -> Bool {
  match obstacle {
    :missed_essential(id) | :internal_essential(id) | :before_any_status(id) =>
      not job.remembered.has(id)
    :unknown_event(_) | :no_route => true
  }
}

spec fn last_read_accounts_for_remembered(job: Job) -> Bool {
  last api.read_record returned record
    and plan.accounts_for(job.customer.rules, job.shipment.events, record, job.remembered)
}

spec fn last_read_has_accepted_essentials(job: Job) -> Bool {
  last api.read_record returned record and every send(_, at) returned delivery {
    if delivery is :accepted and job.customer.rules.essential.has(job.shipment.events[at].kind) {
      record.events.has(job.shipment.events[at].id)
    }
  }
}

// Whether a call or a pause really failed in this way, or a record still lagged after a pause.
spec fn has_really_met(job: Job, trouble: Trouble) -> Bool {
  match trouble {
    :unreadable(_) => api.read_record failed _
    :interrupted => api.read_record failed _ or pause failed _
    :refused(at, _) | :undelivered(at, _) => send(at: at) returned :failed(_)
    :not_shown(id) => last api.read_record returned record
      and not record.events.has(id)
      and (job.remembered.has(id)
        or (was_read_after_settling(job) and plan.is_in_history(job.shipment.events, id)))
    :not_tried => false
  }
}

// ## Whether a repair is settled

spec fn last_read_is_past_all_accepted(job: Job) -> Bool {
  last api.read_record returned record and every send(_, at) returned delivery {
    delivery is not :accepted or at < plan.progress(job.shipment.events, record)
  }
}

// Whether the record has the accepted events' status, and that can't be left over from before.
spec fn has_final_status(job: Job) -> Bool {
  (has_ended_early()
      or last api.read_record returned record
        and shows_accepted_status(job.shipment.events, record))
    and not may_have_left_true_status(job.shipment.events)
}

// ## The ledger

// Whether this is the record that the verdict is about.
spec fn is_judged_record(latest: Record) -> Bool {
  if has_ended_early() {
    last wait_for_record returned some(record) and identical(latest, record)
  } else {
    last api.read_record returned record and identical(latest, record)
  }
}

// Whether this has every event that was accepted, in order, and no other unless it was uncertain
// and then showed.
spec fn is_what_arrived(events: [Event], delivered: [Size]) -> Bool {
  (every send(_, at) returned delivery { delivery is not :accepted or delivered.has(at) })
    and (every at in delivered { at < events.size and has_arrived(events, at) })
    and is_in_order(delivered)
}
