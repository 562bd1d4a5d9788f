// Brings one shipment's record up to date. Events are named by their positions in its history.
import ./api
import ./customers { Customer }
import ./history { Shipment }
import ./plan { Obstacle }

// Why a repair stopped before its end.
pub type Trouble =
  | unreadable(reason: Text)
  | refused(at: Size, reason: Text)
  | undelivered(at: Size, reason: Text)
  | not_shown(at: Size)  // the system accepted this event, but its record doesn't have it

pub type Ending = agrees | would_send(List<Size>) | no_path(Obstacle) | unfinished(Trouble)

// `delivered` has the events that are known to have arrived, however the repair ended.
pub data Outcome { ending: Ending, delivered: List<Size> = [] }

// Works out what a repair would begin with, and sends nothing.
pub fn preview(customer: Customer, shipment: Shipment) -> Ending {
  record = api.read_record(customer.system, shipment.id) catch e {
    return :unfinished(:unreadable(api.describe(e)))
  }

  match plan.choose(customer.rules, shipment.events, record) {
    :agrees => :agrees
    :send(positions) => :would_send(positions)
    :blocked(obstacle) => :no_path(obstacle)
  }
}

pub fn run(customer: Customer, shipment: Shipment) -> Outcome {
  var delivered = List<Size>()
  ending = catch_up(customer, shipment, edit delivered)
  Outcome { ending, delivered }
}

// Each round reads the record and sends what it lacks. So the last round is the one that confirms.
fn catch_up(customer: Customer, shipment: Shipment, edit delivered: List<Size>) -> Ending {
  loop {
    record = api.read_record(customer.system, shipment.id) catch e {
      return :unfinished(:unreadable(api.describe(e)))
    }

    // A plan from a record that lags behind would send its events again.
    if delivered.last() is some(at) and plan.progress(shipment.events, record) <= at {
      return :unfinished(:not_shown(at))
    }

    positions = match plan.choose(customer.rules, shipment.events, record) {
      :agrees => return :agrees
      :blocked(obstacle) => return :no_path(obstacle)
      :send(chosen) => chosen
    }

    for at in positions {
      match api.deliver(customer.system, shipment.id, shipment.events[at]) {
        :accepted => delivered.push(at)
        :refused(reason) => return :unfinished(:refused(at, reason))
        :postponed(reason, _) | :uncertain(reason) => return :unfinished(:undelivered(at, reason))
      }
    }
  }
}
