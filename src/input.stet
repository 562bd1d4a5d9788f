// Reads and checks all of a run's input first, so that a mistake in it can't stop the run halfway.
import cli
import io
import json
import settings
import ./by_hand
import ./customers { Customer }
import ./history { Shipment }
import ./options { Options }

pub data Input {
  customers: Map<Text, Customer>,  // by name
  shipments: List<Shipment>,
  given: List<Shipment>,  // the events that this run is told were settled by hand
}

// A run's settle time is the longest among its shipments' customers.
pub fn Input.settle_time(self) -> Duration {
  @shipments.map(shipment => @customers[shipment.customer].settle_time).max() else 0s
}

pub data Unusable { reason: LogLine }

Unusable is Shown {
  fn text(self) -> LogLine { @reason }
}

pub fn read_input(options: Options) -> Input {
  by_name = read_customers() catch e { fail Unusable { reason: "can't use the customers: {e}" } }
  shipments = history.parse(io.read(options.histories.path())) catch e {
    fail Unusable { reason: "can't use the histories: {e}" }
  }

  if shipments.first_where(shipment => not by_name.has(shipment.customer)) is some(stray) {
    fail Unusable { reason: "shipment {stray.id} is for {stray.customer}, who isn't a customer" }
  }

  for shipment in shipments { check_kinds(by_name[shipment.customer], shipment) }
  given = read_given(options.by_hand, by_name, shipments) catch e {
    fail Unusable { reason: "can't use what's settled by hand: {e}" }
  }

  Input { customers: by_name, shipments, given }
}

fn read_customers() -> Map<Text, Customer> {
  // Only a file that's read inside `settings.load` may name the hosts to call.
  entries = settings.load(() => {
    settings.read_json<List<customers.Entry>>(cli.given<Options>().customers.path())
  })

  customers.from_entries(entries)
}

// An event that's skipped can never be sent in its order, so a likely slip isn't let through.
fn check_kinds(customer: Customer, shipment: Shipment) {
  claim succeeds == every event in shipment.events { customer.rules.is_unmistakable(event.kind) }

  for event in shipment.events {
    essential = customer.rules.essential_look_alike(event.kind) else continue
    fail Unusable {
      reason: "shipment {shipment.id} has an event of the kind {event.kind}, but {customer.name}'s essential kind is spelled {essential}",
    }
  }
}

// Returns the events that this run is told were settled by hand, as if the files were one.
fn read_given(
  files: [cli.File],
  by_name: Map<Text, Customer>,
  shipments: [Shipment],
) -> List<Shipment> {
  // Each file is read, nothing that's in one is left out, and nothing else is added.
  claim if succeeds {
    every file in files {
      any read_entries(own) returned entries {
        identical(own, file) and every entry in entries { result.has(entry) }
      }
    }
  }

  claim before read_entries(own) {
    any file in files { identical(own, file) }
  }

  claim if succeeds {
    every entry in result {
      any read_entries returned entries { entries.has(entry) }
    }
  }

  claim if succeeds {
    last by_hand.check_essential(checked, _, _) returned _ and identical(checked, result)
  }

  var given = List<Shipment>()
  for file in files { given += read_entries(file) }
  by_hand.check_essential(given, by_name, shipments)
  given
}

// The file has the form of the histories, but unlike them, it may repeat itself.
fn read_entries(file: cli.File) -> List<Shipment> {
  claim if succeeds {
    last json.decode_strict<List<Shipment>> returned decoded and identical(decoded, result)
  }

  source = io.read(file.path())
  json.decode_strict<List<Shipment>>(source) catch e { fail Unusable { reason: "{file}: {e}" } }
}
