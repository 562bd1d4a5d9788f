// These tests run the real main on a simulated machine.
import server/scenarios { CommandResult, run_command, write_file }

with scenarios

// ## Mistakes in the input

const no_rules = `"rules": {"first": [], "changes": {}, "essential": []}`
const plain_customer = `{"name": "acme", "url": "https://acme.example", ` + no_rules + "}"

// Returns the message with which the command refuses to start.
fn refusal(customers: Str, histories: Str = "[]") -> Text {
  write_file("customers.json", "[{customers}]")
  write_file("histories.json", histories)
  run = run_command("customers.json histories.json")
  expect run.exit_code == 2 and run.stdout == ""
  run.stderr
}

test "a mistake in the customers' file is reported" {
  scenarios.run(main, autostart: false, () => {
    expect refusal("{plain_customer}, {plain_customer}")
      == "catch-up: can't use the customers: customer acme is listed twice\n"
    expect refusal(plain_customer.replace("https", "ftp"))
      .contains("isn't an http or https address")
    expect refusal(plain_customer.replace(`, "essential": []`, "")).contains("essential")
    expect refusal(plain_customer.replace(`"url"`, `"max_parallel": 0, "url"`))
      .contains("max_parallel")
    expect refusal(plain_customer.replace(`"url"`, `"settle": 90, "url"`)).contains("settle")
  })
}

test "a token is never sent unencrypted to another machine" {
  scenarios.run(main, autostart: false, () => {
    message =
      refusal(plain_customer.replace(`"url": "https`, `"token": "placeholder", "url": "http`))
    expect message.contains("needs an https url") and not message.contains("placeholder")
  })
}

test "a mistake in the histories is reported" {
  scenarios.run(main, autostart: false, () => {
    expect refusal(plain_customer, `[{"id": "S1", "events": []}]`).contains("customer")
    expect refusal(plain_customer, `[{"id": "S1", "customer": "acne", "events": []}]`)
      == "catch-up: shipment S1 is for acne, who isn't a customer\n"
  })
}
