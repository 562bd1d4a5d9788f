// Repairs many shipments at once. Each has one task, so its own events still go one at a time.
import tasks
import ./api
import ./by_hand { ByHand }
import ./customers { Customer }
import ./history { Shipment }
import ./repair { Job, Outcome }
import ./unseen { Unseen }

// This keeps the open connections within a process's usual limit.
const max_customers_at_once = 64

// With `tries_all`, no system is taken to be down.
pub data Mode { is_dry_run: Bool, tries_all: Bool }

// The positions in the list of shipments that belong to one customer.
type Share { customer: Text, indexes: List<Size> }

// Returns each shipment's outcome, in the order of `shipments`. Each customer has tasks of its own,
// so a slow system doesn't hold up the others.
pub fn run(
  customers: Map<Text, Customer>,
  shipments: [Shipment],
  by_hand: ByHand,
  earlier: Unseen,
  mode: Mode,
) -> List<Outcome> {
  claim if mode.is_dry_run { api.deliver never called }
  claim before api.deliver(_, _, _) { not mode.is_dry_run }

  // Each shipment gets the outcome of its own repair, in its own customer's system.
  claim result.size == shipments.size
  claim every index, outcome in result {
    is_outcome_of(customers, shipments, by_hand, earlier, mode, index, outcome)
  }

  claim if mode.tries_all {
    every outcome in result { outcome.ending is not :unfinished(:not_tried) }
  }

  // There are no other repairs, so none is made twice.
  claim if succeeds { run_one.calls.size == shipments.size }
  claim never uses network except [run_one]

  work = shares(shipments)
  by_customer = tasks.map(work, max_tasks: customers_at_once(customers, work), share => {
    run_share(customers, shipments, by_hand, earlier, share, mode)
  })

  prove every j in 0..work.size { covers(by_customer[j], work[j].indexes) }
  prove every own in by_customer {
    every pair in own {
      is_outcome_of(customers, shipments, by_hand, earlier, mode, pair.0, pair.1)
    }
  }

  prove run_one.calls.size == work.sum(share => share.indexes.size)
  pairs = by_customer.flat_map(outcomes => outcomes)
  prove has_every_index(pairs, shipments.size) by {
    leaves_none_out(work, by_customer, shipments.size)
  }

  prove every pair in pairs {
    is_outcome_of(customers, shipments, by_hand, earlier, mode, pair.0, pair.1)
  }

  prove if mode.tries_all {
    every pair in pairs { pair.1.ending is not :unfinished(:not_tried) }
  }

  in_order(pairs, shipments.size)
}

// A customer that has a pace mostly waits, so it mustn't use up another's place.
fn customers_at_once(customers: Map<Text, Customer>, work: [Share]) -> Int {
  claim result >= max_customers_at_once

  max_customers_at_once + work.count(share => customers[share.customer].system.pace is not none)
}

// Returns the index and the outcome of each of one customer's shipments.
fn run_share(
  customers: Map<Text, Customer>,
  shipments: [Shipment],
  by_hand: ByHand,
  earlier: Unseen,
  share: Share,
  mode: Mode,
) -> List<(Size, Outcome)> {
  claim covers(result, share.indexes)
  claim if mode.tries_all {
    every pair in result { pair.1.ending is not :unfinished(:not_tried) }
  }

  customer = customers[share.customer]
  with Health = Failures {} {
    tasks.map_index(share.indexes.size, max_tasks: customer.max_parallel, place => {
      index = share.indexes[place]
      shipment = shipments[index]
      job = Job {
        customer,
        shipment,
        by_hand: by_hand.of(shipment),
        remembered: earlier.of(shipment),
      }

      (index, run_one(job, mode, place))
    })
  }
}

// Puts each outcome at its shipment's index.
fn in_order(pairs: [(Size, Outcome)], count: Size) -> List<Outcome> {
  proved require has_every_index(pairs, count)
  claim result.size == count
  claim every index, outcome in result {
    any pair in pairs { pair.0 == index and pair.1 == outcome }
  }

  var outcomes =
    List.filled(count, Outcome { ending: :unfinished(:not_tried), unseen: Set(), by_hand: [] })
  for (index, outcome) in pairs { outcomes[index] = outcome }

  outcomes
}

fn shares(shipments: [Shipment]) -> List<Share> {
  claim every share in result {
    every index in share.indexes {
      index < shipments.size and shipments[index].customer == share.customer
    }
  }

  claim every index in 0..shipments.size {
    any share in result { share.indexes.has(index) }
  }

  claim result.sum(share => share.indexes.size) == shipments.size

  var indexes = Map<Text, List<Size>>()
  for index, shipment in shipments { indexes.get_or_insert(shipment.customer, []).push(index) }
  indexes.map((customer, own) => Share { customer, indexes: own })
}

// `place` is the shipment's position among its customer's.
fn run_one(job: Job, mode: Mode, place: Size) -> Outcome {
  claim before repair.run(own) { identical(own, job) and repair.run never called }
  claim before repair.preview(own) { identical(own, job) }
  claim if mode.tries_all { result.ending is not :unfinished(:not_tried) }

  claim repair.names_by_hand(job, result.by_hand)

  // Only a repair can forget an event.
  claim repair.run called or result.unseen == job.remembered

  claim if Health.is_down returned true {
    result.ending is :unfinished(:not_tried)
      and result.missed.is_empty()
      and api.deliver never called
  } else if mode.is_dry_run {
    repair.preview returned result and result.delivered.is_empty()
  } else {
    repair.run returned result
  }

  if not mode.tries_all and Health.is_down() { return repair.skip(job) }

  outcome = if mode.is_dry_run { repair.preview(job) } else { repair.run(job) }
  if not mode.tries_all
      and outcome.ending is :unfinished(:unreadable(:unavailable(_)) | :undelivered(_, _)) {
    Health.note_unavailable(place)
  }

  outcome
}

// ## A system that's down

// Every shipment would otherwise go through all of its retries, and the report could take hours.
const max_failures_in_a_row = 20

shared port Health = Failures { note_unavailable, is_down }

// The places of the shipments that found their system unavailable. A row is one in the file, and
// not in time, since failures take longer than repairs, and so end together however scattered they
// are.
type Failures { places: Set<Int> = Set(), has_full_row: Bool = false }
  claim not @has_full_row or any first in @places {
    every place in first..first + max_failures_in_a_row { @places.has(place) }
  }

fn Failures.note_unavailable(edit self, place: Size) {
  @places.add(place)

  var first: Int = place, end: Int = place + 1
  while @places.has(first - 1) { first -= 1 }
  while @places.has(end) { end += 1 }
  if end - first >= max_failures_in_a_row { @has_full_row = true }
}

fn Failures.is_down(self) -> Bool { @has_full_row }

// ## Terms for the claims

// Whether there's a pair for each index, in the same order.
spec fn covers(pairs: [(Size, Outcome)], indexes: [Size]) -> Bool {
  pairs.size == indexes.size and every i in 0..pairs.size { pairs[i].0 == indexes[i] }
}

spec fn has_every_index(pairs: [(Size, Outcome)], count: Size) -> Bool {
  opaque

  every index in 0..count {
    any pair in pairs { pair.0 == index }
  }
}

proof fn leaves_none_out(work: [Share], by_customer: [List<(Size, Outcome)>], count: Size) {
  require work.size == by_customer.size,
    every j in 0..work.size { covers(by_customer[j], work[j].indexes) }
  require every index in 0..count {
    any share in work { share.indexes.has(index) }
  }

  claim has_every_index(by_customer.flat_map(outcomes => outcomes), count)
}

// Whether the shipment at this index was given to its own customer, and that had this outcome.
spec fn is_outcome_of(
  customers: Map<Text, Customer>,
  shipments: [Shipment],
  by_hand: ByHand,
  earlier: Unseen,
  mode: Mode,
  index: Size,
  outcome: Outcome,
) -> Bool {
  index < shipments.size and any run_one(job, its_mode, _) returned own {
    identical(job.shipment, shipments[index])
      and customers.has(job.shipment.customer)
      and identical(job.customer, customers[job.shipment.customer])
      and job.by_hand == by_hand.of(job.shipment)
      and job.remembered == earlier.of(job.shipment)
      and its_mode == mode
      and own == outcome
  }
}
