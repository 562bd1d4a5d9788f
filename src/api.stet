// The calls to a customer's system.
import backoff { Backoff }
import error
import json { Json }
import web
import ./history { Event }
import ./pace { Pace }
import ./patience
import ./plan { Record }

// `events` has no default, so that some other reply isn't taken for a record with no charges.
data RecordBody is Json { status: Text, events: List<Text> }

pub data System { client: web.Client, pace: Pace? }

// Makes one call, once the customer's pace allows it. The time limit only starts then.
fn System.send(self, path: Url, call: web.Request) -> web.SendResult {
  claim web.Client.send.calls.size <= 1
  claim before web.Client.send(client, _, made) {
    identical(client, @client) and match @pace {
      none => true
      some(pace) => Pace.wait_for_turn(pace) returned _ and made.effect is :once
    }
  }

  pace = @pace else return @client.send(path, call)
  pace.wait_for_turn() catch reason { return :not_sent(:no_turn(reason)) }

  // Otherwise a read whose connection closes would be sent again at once, out of turn.
  @client.send(path, web.Request { ..call, effect: :once })
}

// Says why a call failed, for the report.
fn describe(failure: error.Error) -> Text {
  is_status = failure.source is :peer and failure.code.to_int() is not none
  if is_status { "HTTP status {failure.code}" } else { failure.operator_message() }
}

// Each Text is the reason. `unavailable` may pass, but has outlasted this run's patience.
pub type ReadFailure = unavailable(Text) | unusable(Text)

// Asks what the system believes now. A 404 means that it has never heard of the shipment.
pub fn read_record(system: System, shipment: Str) -> Record {
  claim before System.send(own, _, _) { identical(own, system) }
  claim before web.Client.send(client, _, call) {
    identical(client, system.client) and call.method == "GET"
  }

  // Only a 404 is taken for no record, since that's sent every charge from the beginning.
  claim if succeeds and result.status is none {
    last web.Client.send returned sent and sent.status() == 404
  }

  call = record_request()
  var retries = Backoff.new(patience.max_attempts, first_delay: 1s, max_delay: 2s)
  loop {
    sent = system.send("/shipments/{shipment}", call)
    if sent.status() == 404 { return Record {} }

    match web.verdict(call, sent) {
      :done(response) => return record_in(response)
      :give_up(e, _) => fail ReadFailure.unusable(describe(e))
      :retry(e) | :busy(e) | :outcome_unknown(e) => {
        requested = patience.requested_wait(sent)
        if requested > patience.longest_requested_wait or not retries.wait(at_least: requested) {
          fail ReadFailure.unavailable(describe(e))
        }
      }
    }
  }
}

pub type Glance = shows(Record) | nothing(requested_wait: Duration)

// Asks for the record just once, for a caller that can do without an answer.
pub fn glance(system: System, shipment: Str) -> Glance {
  claim before System.send(own, _, _) { identical(own, system) }
  claim before web.Client.send(client, _, call) {
    identical(client, system.client) and call.method == "GET"
  }

  call = record_request()
  sent = system.send("/shipments/{shipment}", call)
  :done(response) = web.verdict(call, sent) else return :nothing(patience.requested_wait(sent))
  :shows(record_in(response) catch _ { return :nothing(0s) })
}

fn record_request() -> web.Request {
  web.Request { headers: [("accept", "application/json"), ("cache-control", "no-cache")] }
}

fn record_in(response: web.Response) -> Record {
  body = response.parse_json<RecordBody>() catch e {
    fail ReadFailure.unusable(e.operator_message())
  }

  Record { status: body.status, events: Set.of(body.events) }
}

pub type Delivery = accepted | failed(Failure)

pub type Failure =
  | refused(Excuse)
  | postponed(Excuse)  // it had no effect, and may work later
  | uncertain(Excuse)  // it may have had an effect, or may have one yet

pub data Excuse { reason: Text, requested_wait: Duration }

pub fn Failure.excuse(self) -> read Excuse {
  match self {
    :refused(excuse) | :postponed(excuse) | :uncertain(excuse) => excuse
  }
}

// Sends an event once. Only a fresh read of the record can show that it's safe to send it again.
pub fn deliver(system: System, shipment: Str, event: Event) -> Delivery {
  claim web.Http.send.calls.size <= 1

  claim before System.send(own, _, _) { identical(own, system) }
  claim before web.Client.send(client, _, call) {
    identical(client, system.client)
      and call.method == "POST"
      and call.body is :json(body)
      and body == json.encode(event)
  }

  // It only counts as accepted if the system said so.
  claim if result is :accepted {
    last web.Client.send returned sent
      and sent.status() is some(status)
      and (200 <= status <= 299 or sent is :response(response) and response.says_it_was_done())
  }

  // A failure counts as uncertain unless the answer shows that nothing was done.
  claim if result is :failed(:refused(_) | :postponed(_)) {
    every web.Http.send(_, _, _) returned answer { web.outcome_of(answer).denies_effect() }
  }

  body = json.encode(event)
  call = web.Request { method: "POST", body: :json(body), effect: :once }
  sent = system.send("/shipments/{shipment}/events", call)
  match web.verdict(call, sent) {
    :done(_) => :accepted
    :give_up(e, _) if e.had_no_effect() => :failed(:refused(excuse_for(e, sent)))
    :retry(e) | :busy(e) if e.had_no_effect() => :failed(:postponed(excuse_for(e, sent)))
    :give_up(e, _) | :retry(e) | :busy(e) | :outcome_unknown(e) =>
      :failed(:uncertain(excuse_for(e, sent)))
  }
}

fn excuse_for(failure: error.Error, sent: web.SendResult) -> Excuse {
  Excuse { reason: describe(failure), requested_wait: patience.requested_wait(sent) }
}
