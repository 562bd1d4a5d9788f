// What the proof of `catch_up` knows as it goes round its loops.
part of repair

spec fn Ledger.is_blank(self) -> Bool {
  @delivered.is_empty()
    and @uncertain is none
    and @reached == 0
    and @setback is none
    and @listed.latest.events.is_empty()
    and @listed.earlier.is_empty()
}

// Whether the ledger is true to the calls so far. Both loops keep this.
spec fn is_accurate(job: Job, ledger: Ledger) -> Bool {
  events = job.shipment.events
  ledger.reached <= events.size
    and (every send(_, at) returned delivery {
      delivery is not :accepted or (at < ledger.reached and ledger.delivered.has(at))
    })
    and (ledger.delivered.size > 0 or api.deliver never returned :accepted)
    and (every at in ledger.delivered { at < ledger.reached })
    and (every at in ledger.delivered { has_arrived(events, at) })
    and is_in_order(ledger.delivered)
    and has_paused_after_uncertain(job)
    and names_uncertain(events, ledger.delivered, ledger.uncertain)
    and is_what_was_read(ledger.listed)
    and (every assess returned found {
      found.0.status != true_status(events)
        or (ledger.found_true_at is some(at) and at <= plan.progress(events, found.0))
    })
}

// Whether any delivery that the ledger has as failed did fail, and no wait has ended early.
spec fn is_between_rounds(job: Job, ledger: Ledger) -> Bool {
  (if ledger.setback is some(latest) { send(at: latest.at) returned :failed(_) })
    and (if ledger.uncertain is some(at) {
      ledger.reached <= at < job.shipment.events.size
        and send(at: at) returned :failed(:uncertain(_))
    })
    and not has_ended_early()
}

// Whether the record that `assess` gave has had the settle time, or else has the status of what was
// delivered. One from an early read has that, and lists all of it too.
spec fn is_fit_to_judge(job: Job, ledger: Ledger, record: Record) -> Bool {
  events = job.shipment.events
  follows = follows_status(events, record, ledger.delivered)
  identical(ledger.listed.latest, record)
    and is_what_was_read(ledger.listed)
    and (every at in ledger.delivered { has_arrived(events, at) })
    and (every at in 0..events.size {
      not send(at: at) returned :accepted or ledger.delivered.has(at)
    })
    and (not follows or shows_accepted_status(events, record))
    and (was_read_after_settling(job) or follows)
    and (not has_ended_early() or follows)
    and (not has_ended_early() or every at in ledger.delivered { record.events.has(events[at].id) })
}

// Whether the first `count` events of the plan were accepted, and nothing essential was skipped.
spec fn has_sent_first(job: Job, ledger: Ledger, positions: [Size], count: Int) -> Bool {
  ledger.uncertain is none
    and (if count == 0 { has_allowed_for_lag(job) } else { is_partway_through_plan() })
    and (every done in 0..count { send(at: positions[done]) returned :accepted })
    and has_essentials_before(job, ledger.reached)
}
