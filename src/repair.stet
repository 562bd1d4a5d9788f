// Brings one shipment's record up to date. Events are named by their positions in its history.
part repair_invariants, repair_ledger, repair_rules, repair_spec, repair_status, repair_wait

import tasks
import ./api { Delivery, Failure, ReadFailure }
import ./customers { Customer }
import ./history { Event, Shipment }
import ./patience
import ./plan { Obstacle, Plan, Record }
import ./route
import ./rules { Status, true_status }

// All that one shipment's repair goes by. Both sets have the ids of events.
pub data Job {
  customer: read Customer,
  shipment: read Shipment,
  by_hand: Set<Text>,     // the desk has settled these
  remembered: Set<Text>,  // earlier runs had these accepted, and left them unseen
}

// Why a repair stopped before its end.
pub type Trouble =
  | unreadable(ReadFailure)
  | refused(at: Size, reason: Text)
  | undelivered(at: Size, reason: Text)
  | not_shown(id: Text)  // the system accepted this event, but its record doesn't have it
  | not_tried            // the system seems to be down
  | interrupted

pub type Ending =
  | agrees(is_settled: Bool)  // false if the record may still be catching up
  | would_send(List<Size>)
  | no_path(Obstacle)
  | unfinished(Trouble)

// Whether another run could read the record now, and not be misled by this one's deliveries.
pub fn Ending.is_settled(self) -> Bool { self is not :unfinished(_) | :agrees(false) }

pub data Outcome {
  ending: Ending,
  delivered: List<Size> = [],  // this run's events that are known to have arrived
  uncertain: Size? = none,  // one more that may have, if no read has settled that
  unseen: Set<Text>,  // the ids of any run's accepted events that the record has yet to show
  missed: List<Size> = [],  // the essential events that are left for the desk to settle
  by_hand: List<Size>,  // those that it has settled
  doubled: List<Size> = [],  // those of them that the record had too, when it was last read
}

// Works out what a repair would begin with, and sends nothing.
pub fn preview(job: Job) -> Outcome {
  claim before api.read_record(system, id) { is_own_call(job, system, id) }
  claim result.ending is not :unfinished(:not_tried)
  claim result.delivered.is_empty() and result.unseen == job.remembered

  // If the record can be read, the verdict is true of it.
  claim if result.ending is :unfinished(trouble) {
    match trouble {
      :not_shown(id) => last api.read_record returned record
        and job.remembered.has(id)
        and not record.events.has(id)
        and plan.choose(job.customer.rules, job.by_hand, job.shipment.events, record) is not :agrees
        and not plan.accounts_for(job.customer.rules, job.shipment.events, record, job.remembered)
      else => api.read_record failed _
    }
  }

  claim if result.ending is not :unfinished(_) {
    last api.read_record returned record and match result.ending {
      :would_send(positions) => plan.is_shortest_path(
        job.customer.rules, job.by_hand, job.shipment.events, record, positions,
      ) and not plan.agrees(job.customer.rules, job.by_hand, job.shipment.events, record)
      :no_path(obstacle) =>
        plan.is_obstacle(job.customer.rules, job.by_hand, job.shipment.events, record, obstacle)
      else => plan.agrees(job.customer.rules, job.by_hand, job.shipment.events, record)
    }
  }

  // It names the very events that a repair would send.
  claim if result.ending is :would_send(positions) {
    last api.read_record returned record
      and plan.choose(job.customer.rules, job.by_hand, job.shipment.events, record)
        == :send(positions)
  }

  // It doesn't offer to send what an earlier run had accepted, or call that missed.
  claim if result.ending is :would_send(positions) {
    every at in positions { not job.remembered.has(job.shipment.events[at].id) }
  }

  claim if result.ending
      is :no_path(:missed_essential(id) | :internal_essential(id) | :before_any_status(id)) {
    not job.remembered.has(id)
  }

  // Nor does it offer to send what was settled by hand, or what's internal.
  claim if result.ending is :would_send(positions) {
    every at in positions { not job.by_hand.has(job.shipment.events[at].id) }
  }

  claim if result.ending is :would_send(positions) {
    every at in positions { not job.shipment.events[at].is_internal }
  }

  claim lists_what_is_missed(job, result)
  claim lists_nothing_paid(job, result.missed)
  claim names_by_hand(job, result.by_hand)
  claim api.read_record failed _
    or last api.read_record returned record and names_doubled(job, record, result.doubled)

  record = read_record(job) catch trouble { return job.outcome(:unfinished(trouble)) }
  next = job.plan_for(record)
  ending: Ending = if job.overdue(record, next) is some(id) {
    :unfinished(:not_shown(id))
  } else {
    match next {
      :agrees => :agrees(is_settled: true)
      :send(positions) => :would_send(positions)
      :blocked(obstacle) => :no_path(obstacle)
    }
  }

  job.outcome(ending, Listed { latest: record })
}

pub fn run(job: Job) -> Outcome {
  claim before catch_up(own, _) { identical(own, job) and catch_up never called }
  claim result.ending is not :unfinished(:not_tried)
  claim last catch_up(_, ledger) returned ending
    and result.ending == ending
    and result.delivered == ledger.delivered
    and result.uncertain == ledger.uncertain

  // No accepted event is forgotten until a record has shown it.
  claim every id in job.remembered { result.unseen.has(id) or was_listed(id) }
  claim every at in result.delivered {
    result.unseen.has(job.shipment.events[at].id) or was_listed(job.shipment.events[at].id)
  }

  claim lists_what_is_missed(job, result)
  claim lists_nothing_paid(job, result.missed)
  claim every send(_, at) returned delivery {
    delivery is not :accepted or not result.missed.has(at)
  }

  claim names_by_hand(job, result.by_hand)
  claim if result.ending is :agrees(_) | :no_path(_) {
    if has_ended_early() {
      last wait_for_record returned some(record) and names_doubled(job, record, result.doubled)
    } else {
      last api.read_record returned record and names_doubled(job, record, result.doubled)
    }
  }

  var ledger = Ledger {}
  ending = catch_up(job, edit ledger)
  Outcome {
    ..job.outcome(ending, ledger.listed),
    delivered: ledger.delivered,
    uncertain: ledger.uncertain,
    unseen: ledger.unseen(job),
  }
}

// Returns the outcome for a shipment that's left alone, since its system seems to be down.
pub fn skip(job: Job) -> Outcome { job.outcome(:unfinished(:not_tried)) }

// Returns the outcome of a run that has read this much, and has sent and forgotten nothing.
fn Job.outcome(self, ending: Ending, listed: Listed = Listed {}) -> Outcome {
  Outcome {
    ending,
    unseen: @remembered,
    missed: @missed(ending, listed),
    by_hand: @shipment.positions_of(@by_hand),
    doubled: @shipment.positions_of(@by_hand.intersection(listed.latest.events)),
  }
}

// The system has accepted whatever any read listed, so the desk mustn't settle that as well.
fn Job.missed(self, ending: Ending, listed: Listed) -> List<Size> {
  :no_path(obstacle) = ending else return []
  plan.missed(@customer.rules, @by_hand, @shipment.events, listed.latest, obstacle)
    .filter(at => not listed.earlier.has(@shipment.events[at].id))
}

fn Job.plan_for(self, record: Record) -> Plan {
  claim is_plan_for(self, record, result)

  plan.choose(@customer.rules, @by_hand, @shipment.events, record)
}

// Returns a remembered event that has to show in the record before this plan can be trusted.
fn Job.overdue(self, record: Record, next: Plan) -> Text? {
  if next is :agrees { return none }
  plan.overdue(@customer.rules, @shipment.events, record, @remembered)
}

// Each round reads the record and sends what it lacks, until a delivery isn't accepted. A repair
// only gives up after a read, so an uncertain delivery that did arrive is found.
fn catch_up(job: Job, edit ledger: Ledger) -> Ending {
  // Every call is about this shipment, and goes to its customer.
  claim before api.deliver(system, id, _) { is_own_call(job, system, id) }
  claim before api.read_record(system, id) { is_own_call(job, system, id) }
  claim before api.glance(system, id) { is_own_call(job, system, id) }
  claim never uses api.deliver except [send]
  claim never uses api.glance except [wait_for_record]

  // What's sent is real, in order and planned, and nothing is sent twice or wrongly skipped.
  claim before api.deliver(_, _, event) { may_be_sent(job, event) }
  claim before send(_, at) { is_after_all_accepted(at) }
  claim before send(_, at) { is_after_all_listed(job, at) }
  claim before send(_, at) { is_after_all_remembered(job, at) }
  claim before send(_, at) { is_next_in_plan(job, at) }
  claim before send(_, at) { has_essentials_before(job, at) }
  claim before send(_, _) { is_partway_through_plan() or has_allowed_for_lag(job) }
  claim before assess(_, _) { is_plan_over(job) }

  // After a delivery fails, the record is read before the next. If it was uncertain, that read
  // waits until it has had time to settle.
  claim before api.deliver(_, _, _) { has_read_after_failure() }
  claim before api.read_record(_, _) { has_paused_after_uncertain(job) }
  claim before wait_for_record(_, _, _) { has_paused_after_uncertain(job) }

  // Each verdict is true.
  claim not has_ended_early() or (result is :agrees(_) and has_caught_up_early(job))
  claim if result is :agrees(_) | :no_path(_) { has_ended_early() or has_read_after_sending() }
  claim if result is :agrees(_) { has_ended_early() or last_read_agrees(job) }
  claim if result is :agrees(_) { has_ended_early() or has_allowed_for_lag(job) }
  claim if result is :no_path(obstacle) { last_read_is_blocked_by(job, obstacle) }
  claim if result is :no_path(obstacle) { names_nothing_remembered(job, obstacle) }
  claim if result is :no_path(_) { last_read_accounts_for_remembered(job) }
  claim if result is :no_path(_) { last_read_has_accepted_essentials(job) }
  claim if result is :no_path(_) { was_read_after_settling(job) }
  claim if result is :unfinished(trouble) { has_really_met(job, trouble) }
  claim result is not :unfinished(:not_tried)

  // It only counts as settled if no delivery may yet change the record.
  claim if result.is_settled() { has_paused_after_uncertain(job) }
  claim if result.is_settled() { has_ended_early() or last_read_is_past_all_accepted(job) }
  claim if result.is_settled() { was_read_after_settling(job) or has_final_status(job) }

  // The ledger has what was read and what arrived. Only an unfinished repair leaves any doubt.
  claim is_what_was_read(ledger.listed)
  claim if result is :agrees(_) | :no_path(_) { is_judged_record(ledger.listed.latest) }
  claim is_what_arrived(job.shipment.events, ledger.delivered)
  claim names_uncertain(job.shipment.events, ledger.delivered, ledger.uncertain)
  claim if ledger.uncertain is some(at) {
    result is :unfinished(_) and send(at: at) returned :failed(:uncertain(_))
  }

  proved require ledger.is_blank()

  events = job.shipment.events
  loop {
    invariant is_accurate(job, ledger)
    invariant is_between_rounds(job, ledger)

    (record, next) = assess(job, edit ledger) catch trouble {
      ledger.confirm(events)
      return :unfinished(trouble)
    }

    prove is_fit_to_judge(job, ledger, record)
    progress = plan.progress(events, record)
    ledger.note_judged(events, progress)
    prove names_uncertain(events, ledger.delivered, ledger.uncertain)

    if job.overdue(record, next) is some(id) { return :unfinished(:not_shown(id)) }
    positions = match next {
      :agrees => {
        is_settled = progress >= ledger.reached and not may_mislead_next_run(events, ledger)
        return :agrees(is_settled)
      }
      :blocked(obstacle) => return :no_path(obstacle)
      :send(chosen) => chosen
    }

    if ledger.setback is some(latest) and latest.is_final() { return :unfinished(latest.trouble()) }

    prove ledger.reached <= progress  // So no event that was accepted can be planned again.
    proof route.keeps_history(
      job.customer.rules,
      job.by_hand,
      events,
      progress,
      record.status,
      true_status(events),
      positions,
    )

    ledger.note_plan(events, record.status, progress)
    for index, at in positions {
      invariant ledger.reached == if index == 0 { progress } else { positions[index - 1] + 1 }
      invariant is_accurate(job, ledger)
      invariant has_sent_first(job, ledger, positions, index)

      match send(job, at) {
        :accepted => ledger.note_accepted(at)
        :failed(failure) => {
          setback = ledger.note_failed(at, failure)
          pause(setback.wait(job.customer.settle_time)) catch trouble {
            return :unfinished(trouble)
          }

          prove is_accurate(job, ledger)  // Without this, the outer loop's proof is much slower.
          break
        }
      }
    }
  }
}

fn send(job: Job, at: Size) -> Delivery {
  claim before api.deliver(_, _, event) { identical(event, job.shipment.events[at]) }
  claim api.deliver.calls.size == 1 and api.deliver returned result

  api.deliver(job.customer.system, job.shipment.id, job.shipment.events[at])
}

fn read_record(job: Job) -> Record {
  claim succeeds or fails Trouble.interrupted or fails Trouble.unreadable(_)

  api.read_record(job.customer.system, job.shipment.id) catch e {
    fail if tasks.is_canceled() { Trouble.interrupted } else { Trouble.unreadable(e) }
  }
}

fn pause(time: Duration) {
  claim succeeds or fails Trouble.interrupted

  if tasks.sleep(time) is not :woke { fail Trouble.interrupted }
}
