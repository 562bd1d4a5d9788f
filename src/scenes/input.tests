// The command line and the input files, and the mistakes in them that stop a run.
import json
import server/scenarios { CommandResult, Peers, read_file, write_file }
import ../history { Shipment }
import ./helpers/desk { catch_up, expect_run, list_of, refusal, short_settle, with_input }
import ./helpers/input_files { Entry, Settings, listed_customers, set_pace, write_customers }
import ./helpers/shipments { add_example, all_five, e3, two_systems }

with scenarios
with Peers = two_systems()

test "with no shipments there's nothing to do" {
  essential = each("charge", "Charge")
  Peers.rules["acme"].essential = Set.of([essential])
  (settings, options) = each(
    (Settings {}, ""),
    (short_settle, ""),
    (Settings { settle_seconds: 0 }, "--dry-run"),
    (Settings {}, "--try-all"),
    (Settings {}, "--dry-run --try-all"),
  )
  with_input(settings, () => {
    expect catch_up(options) == CommandResult { stdout: "0 shipments\n" }
  })
}

// ## Options

test "no run starts with two state folders, or two missed lists" {
  add_example()
  with_input(() => {
    expect refusal("--state desk --state {each("desk", "other")}").contains("--state")
    expect refusal("--missed two.json").contains("--missed")  // `refusal` gives the first.
    expect read_file("two.json") is none
  })
}

test "a flag may be given twice" {
  add_example()
  with_input(() => {
    options = "--dry-run --try-all --dry-run --try-all"
    expect_run(options, says: "behind: would send e1, e3, e4, e5, e6", exit_code: 1)
  })
}

// ## Mistakes in the files

const no_rules = `"rules": {"first": [], "changes": {}, "essential": []}`
const plain_customer = `{"name": "acme", "url": "https://acme.example", ` + no_rules + "}"

test "a mistake in the customers' file is reported" {
  with_input(() => {
    write_file("customers.json", "[{plain_customer}, {plain_customer}]")
    expect refusal() == "catch-up: can't use the customers: customer acme is listed twice\n"

    (right, wrong, reason) = each(
      ("https", "ftp", "isn't an http or https address"),
      (`, "essential": []`, "", "essential"),
      (`"url"`, `"max_parallel": 0, "url"`, "max_parallel"),
      (`"url"`, `"settle": 90, "url"`, "settle"),
      (`"url"`, `"settle_seconds": -1, "url"`, "settle_seconds"),
    )
    write_file("customers.json", "[{plain_customer.replace(right, wrong)}]")
    expect refusal().contains(reason)
  })
}

test "calls_per_second is a whole number of at least 1" {
  with_input(() => {
    set_pace("acme", each(1, 5, Int.max_value()))
    expect catch_up() == CommandResult { stdout: "0 shipments\n" }

    for value in ["0", "-1", "2.5", `"5"`, "null"] {
      customer = plain_customer.replace(`"url"`, `"calls_per_second": ` + value + `, "url"`)
      write_file("customers.json", "[{customer}]")
      for options in ["", "--dry-run"] { expect refusal(options).contains("calls_per_second") }
    }
  })
}

test "a token is never sent unencrypted to another machine" {
  with_input(Settings { token: "placeholder" }, () => {
    write_customers([Entry { ..listed_customers()[0], url: "http://acme.example" }])
    message = refusal()
    expect message.contains("needs an https url") and not message.contains("placeholder")
  })
}

test "a mistake in the histories is reported" {
  with_input(() => {
    write_file("histories.json", `[{"id": "S1", "events": []}]`)
    expect refusal().contains("customer")

    write_file("histories.json", `[{"id": "S1", "customer": "acne", "events": []}]`)
    expect refusal() == "catch-up: shipment S1 is for acne, who isn't a customer\n"

    write_file("histories.json", list_of("S1", "{e3},{e3}"))
    expect refusal().contains("two events with the id e3")
  })
}

test "a shipment's id can't be used twice, even by two customers, or have a slash" {
  add_example()
  (id, customer, reason) = each(
    ("S1", "globex", "shipment S1 is listed twice"),
    ("a/b", "acme", "the shipment id a/b can't be part of an address"),
  )
  with_input(() => {
    first = copy Peers.shipments["S1"]
    write_file("histories.json", json.encode([first, Shipment { ..first, id, customer }]))
    expect refusal().contains(reason)
  })
}

test "a kind that differs from an essential one only by its capitals stops the run" {
  add_example()
  (essential, kind) = each(("Charge", "charge"), ("charge", "CHARGE"))
  Peers.rules["acme"].essential = Set.of([essential])
  Peers.shipments["S1"].events[2].kind = kind
  with_input(() => {
    stderr = "catch-up: shipment S1 has an event of the kind {kind}, but acme's essential kind is spelled {essential}\n"
    expect catch_up(each("", "--dry-run")) == CommandResult { exit_code: 2, stderr }
    expect Peers.calls.is_empty()
  })
}

test "a kind is only compared with its own customer's essential kinds, in any shipment" {
  for id in ["S1", "S2"] { Peers.add(id, "acme", "made customs") }
  Peers.add("S3", "globex", "made customs")
  Peers.rules["globex"].essential.add("Customs")
  with_input(() => { expect refusal().contains("globex") })
}

test "a spelling that's essential too, that's another customer's, or that no event has, is fine" {
  add_example()
  (customer, kind) = each(("acme", "Charge"), ("globex", "Charge"), ("acme", "Customs"))
  Peers.rules[customer].essential.add(kind)
  with_input(short_settle, () => expect_run(says: "agrees; {all_five}", exit_code: 0, waits: false))
}
