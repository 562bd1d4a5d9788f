// How long a failing call is put up with. Reads and deliveries have the same limits.
import web

pub const max_attempts = 4
pub const longest_requested_wait = 5m

// Returns the wait that an answer's Retry-After asks for, whatever its status.
pub fn requested_wait(sent: web.SendResult) -> Duration {
  :response(response) = sent else return 0s
  response.retry_after(Clock.now()) else 0s
}
