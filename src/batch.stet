// Repairs many shipments at once. Each has one task, so its own events still go one at a time.
import tasks
import ./api
import ./customers { Customer }
import ./history { Shipment }
import ./repair { Outcome }

// This keeps the open connections within a process's usual limit.
const max_customers_at_once = 64

// The positions in the list of shipments that belong to one customer.
type Share { customer: Text, indexes: List<Size> }

// Returns each shipment's outcome, in the order of `shipments`. Each customer has tasks of its own,
// so a slow system doesn't hold up the others.
pub fn run(
  customers: Map<Text, Customer>,
  shipments: [Shipment],
  is_dry_run: Bool,
) -> List<Outcome> {
  claim if is_dry_run { api.deliver never called }

  by_customer = tasks.map(shares(shipments), max_tasks: max_customers_at_once, share => {
    customer = customers[share.customer]
    with Health = Streak {} {
      tasks.map(share.indexes, max_tasks: customer.max_parallel, index => {
        (index, run_one(customer, shipments[index], is_dry_run))
      })
    }
  })

  by_customer.flat_map(outcomes => outcomes).sorted_by(pair => pair.0).map(pair => pair.1)
}

fn shares(shipments: [Shipment]) -> List<Share> {
  var indexes = Map<Text, List<Size>>()
  for index, shipment in shipments { indexes.get_or_insert(shipment.customer, []).push(index) }
  indexes.map((customer, own) => Share { customer, indexes: own })
}

fn run_one(customer: Customer, shipment: Shipment, is_dry_run: Bool) -> Outcome {
  if Health.is_down() { return Outcome { ending: :unfinished(:not_tried) } }

  outcome = if is_dry_run {
    Outcome { ending: repair.preview(customer, shipment) }
  } else {
    repair.run(customer, shipment)
  }

  Health.note(outcome.ending is :unfinished(:unreadable(:unavailable(_)) | :undelivered(_, _)))
  outcome
}

// ## A system that's down

// Every shipment would otherwise go through all of its retries, and the report could take hours.
const max_failures_in_a_row = 20

shared port Health = Streak { note, is_down }

type Streak { failures: Size = 0 }

fn Streak.note(edit self, was_unavailable: Bool) {
  @failures = if was_unavailable { @failures + 1 } else { 0 }
}

fn Streak.is_down(self) -> Bool { @failures >= max_failures_in_a_row }
