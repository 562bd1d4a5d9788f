// Writes the support desk's two files, on the simulated machine.
import format { Flat }
import json { Json }
import server/scenarios { peer_address, read_file, write_file }
import /src/history { Shipment }
import /src/rules { Rules }

// A customer's optional fields. Those that are none are left out of the file.
pub data Settings {
  token: Text? = none,
  max_parallel: Int? = none,
  timeout_seconds: Int? = none,
  settle_seconds: Int? = none,
  calls_per_second: Int? = none,
}

pub Settings is Json

pub data Entry { name: Text, url: Text, rules: Rules, settings: Flat<Settings> }
pub Entry is Json

// Every customer gets the same settings.
pub fn write_input(
  rules: Map<Text, Rules>,
  shipments: Map<Text, Shipment>,
  settings: Settings = Settings {},
) {
  write_customers(rules.map((name, accepted) => {
    Entry { name, url: peer_address(name), rules: accepted, settings: Flat(settings) }
  }))

  write_file("histories.json", json.encode(shipments.values()))
}

pub fn write_customers(entries: List<Entry>) { write_file("customers.json", json.encode(entries)) }

pub fn listed_customers() -> List<Entry> {
  json.decode<List<Entry>>(read_file("customers.json") else panic("it's written first"))
}

// Changes one customer's settings in the file.
pub fn change_settings(name: Str, change: fn(edit Settings)) {
  var entries = listed_customers()
  edit entry = entries.first_where(own => own.name == name) else panic("{name} isn't a customer")
  change(edit entry.settings.value)
  write_customers(entries)
}

pub fn set_pace(name: Str, calls_per_second: Int) {
  change_settings(name, settings => settings.calls_per_second = calls_per_second)
}
