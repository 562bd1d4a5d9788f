// catch-up HISTORIES
//
// Repairs customers' shipment records after missed notifications.
import cli
import io
import ./history

// Brings customers' shipment records up to date.
data Options {
  histories: cli.File,  // what really happened to each shipment
}

Options is cli.Cli { histories as "HISTORIES" }

fn main() -> u8 {
  options = cli.read<Options>("catch-up") catch e { return cli.report(e) }
  shipments = history.parse(io.read(options.histories.path())) catch e {
    return io.report(2, "catch-up: can't use the histories: {e}")
  }

  Console.print(shipments.size.with_noun("shipment", "shipments"))
  0
}
