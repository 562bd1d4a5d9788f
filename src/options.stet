// The command line. The comments on it are what --help prints.
import cli

// Brings customers' shipment records up to date.
pub data Options {
  customers: cli.File,      // where each customer's system is, and what it accepts
  histories: cli.File,      // what really happened to each shipment
  dry_run: Bool,            // read the records and say what would be sent, but send nothing
  try_all: Bool,            // try every shipment, and never take a system to be down
  state: cli.File?,         // the folder in which runs take turns, .catch-up by default
  missed: cli.File?,        // a new file, for the events that have to be settled by hand
  by_hand: List<cli.File>,  // events that were settled by hand, and are never to be sent
}

pub Options is cli.Cli {
  customers as "CUSTOMERS",
  histories as "HISTORIES",
  state as "--state FOLDER",
  missed as "--missed FILE",
  by_hand as "--by-hand FILE"
}
