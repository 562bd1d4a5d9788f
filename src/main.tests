// These tests run the real main on a simulated machine.
import server/scenarios { CommandResult, run_command, write_file }

with scenarios

test "histories are read, and a mistake in them is reported" {
  scenarios.run(main, autostart: false, () => {
    write_file("histories.json", `[{"id": "S1", "customer": "acme", "events": []}]`)
    expect run_command("histories.json") == CommandResult { stdout: "1 shipment\n" }

    write_file("histories.json", `[{"id": "S1", "events": []}]`)
    expect run_command("histories.json").exit_code == 2
  })
}
