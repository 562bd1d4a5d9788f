// The types from which several topics generate their inputs.
import server/scenarios { Peers, set_peer, write_file }
import /src/fake_customers { FakeRecord, Lag, Mishap }
import /src/rules { Rules }
import /src/samples { rules_of }
import ./desk { start, stop }
import ./shipments { two_systems }

with scenarios
with Peers = two_systems()

pub type Parallel = Int where 1 <= it <= 64

// ## How systems misbehave

// How many seconds each of the example's events takes to be listed, and to change the status.
pub type Seconds = Int where 0 <= it <= 3
pub type Delays = [(Seconds, Seconds); 6]

pub fn set_lags(delays: Delays, unit: Duration) {
  for index, (listing, status) in delays {
    Peers.lags["e{index + 1}"] = Lag { listing: unit * listing, status: unit * status }
  }
}

// What happens to the first deliveries. There are too few for a repair to give up.
pub type Hitch = smooth | busy | lost_request | lost_reply
pub type Hitches = [Hitch; 6] where it.count(hitch => hitch != :smooth) <= 3

table mishap_of(hitch: Hitch) -> Mishap? {
  :smooth       => none
  :busy         => Mishap.busy(1)
  :lost_request => Mishap.lost_request
  :lost_reply   => Mishap.lost_reply
}

pub fn set_hitches(hitches: [Hitch]) { Peers.mishaps = hitches.map(hitch => mishap_of(hitch)) }

// ## Histories and rules

// With so few statuses, a history often comes back to one. `held` is essential, as a charge is.
pub table Step | word: Str {
  moving       | "moving"
  held         | "held"
  out          | "out"
  charge       | "$"
}

pub fn rules_without(forbidden: [(Step, Step)]) -> Rules {
  var changes = ">moving"
  for before in Step.all {
    for next in Step.all {
      if not forbidden.has((before, next)) { changes.add(" {before.word}>{next.word}") }
    }
  }

  rules_of(changes, essential: "charge held")
}

// Gives acme rules that allow any change, and S1 a record whose status came from no event.
pub fn add_wandering(steps: [Step], status: Step, delays: [(Seconds, Seconds)]) {
  changes = Step.all.flat_map(before => Step.all.map(next => "{before.word}>{next.word}"))
  Peers.rules["acme"] = rules_of(changes.join(" "), essential: "charge held out")
  Peers.add("S1", "acme", steps.map(step => step.word).join(" ") + " moving")
  Peers.records["S1"] = FakeRecord { status: status.word, events: [] }
  for at, (listing, change) in delays {
    Peers.lags["e{at}"] = Lag { listing: 1s * listing, status: 1s * change }
  }
}

// ## One run after another

// What the desk does next, and how many of the latest events its history leaves out.
pub type LeftOut = Int where 0 <= it <= 6
pub type Errand = repair | dry_run | ctrl_c(after: Seconds) | system_down | other_shipment

pub fn carry_out(errand: Errand, options: Str = "") -> Text {
  set_peer("acme", if errand is :system_down { :down } else { :ok }, optional: true)
  if errand is :other_shipment {
    write_file("histories.json", `[{"id": "S2", "customer": "acme", "events": []}]`)
  }

  run = start("{if errand is :dry_run { "--dry-run" } else { "" }} {options}")
  if errand is :ctrl_c(seconds) { stop(run, :int, after: 1s * seconds + 1500ms) }
  expect run.wait_for_exit(1m) is not none
  run.stdout()
}
