// Spaces out the calls to a customer, whichever of its shipments they're for.
//
// A client's own `max_rate` won't do. Customers with one url would share it, and it holds up every
// shipment when one is asked to wait.
import rate_limit { Limiter, WindowLimit }

pub data Pace { customer: Text, calls_per_second: Int } where calls_per_second >= 1

// Make the call straight after this. It fails if the task is canceled first.
pub fn Pace.wait_for_turn(self) {
  rate_limit.wait_for_turn_from(request => Turns.handle(self, request))
}

fn Pace.gap(self) -> Duration {
  claim result.micros() * @calls_per_second >= 1_000_000

  1us * 1_000_000.ceil_div(@calls_per_second)
}

shared port Turns = Limiters { handle }

default Turns = Limiters {}

type Limiters { by_customer: Map<Text, Limiter> = Map() }

fn Limiters.handle(edit self, pace: Pace, request: rate_limit.Request) -> rate_limit.Response {
  @by_customer.get_or_insert_by(pace.customer, () => limiter_for(pace)).handle(request)
}

fn limiter_for(pace: Pace) -> Limiter {
  // A call that takes longer to arrive, as when it has to connect first, is closer to the next.
  Limiter.new(WindowLimit { n: 1, per: pace.gap() }, margin: pace.gap() / 20)
}
