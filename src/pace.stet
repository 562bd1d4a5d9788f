// Spaces out the calls to one customer, whichever of its shipments they're for.
//
// A client's own `max_rate` won't do. Customers with one url would share it, and it holds up every
// shipment when one is asked to wait.
import rate_limit { Limiter, WindowLimit }

pub shared port Pace = Pacer { is_set, handle }

pub type Pacer { limiter: Limiter? }

pub fn Pacer.new(calls_per_second: Int?) -> Pacer {
  rate = calls_per_second else return Pacer { limiter: none }
  per = gap(rate)

  // A call that takes longer to arrive, as when it has to connect first, is closer to the next.
  Pacer { limiter: Limiter.new(WindowLimit { n: 1, per }, margin: per / 20) }
}

fn gap(calls_per_second: Int) -> Duration {
  require calls_per_second >= 1
  claim result.micros() * calls_per_second >= 1_000_000

  1us * 1_000_000.ceil_div(calls_per_second)
}

fn Pacer.is_set(self) -> Bool { @limiter is not none }

fn Pacer.handle(edit self, request: rate_limit.Request) -> rate_limit.Response {
  edit limiter = @limiter else panic("only a customer that has a pace has turns")
  limiter.handle(request)
}

// Make the call straight after this. It fails if the task is canceled first.
pub fn wait_for_turn() {
  rate_limit.wait_for_turn_from(request => Pace.handle(request))
}
