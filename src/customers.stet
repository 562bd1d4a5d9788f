// The customers' file, which says where each system is and what it accepts.
import json { Json }
import settings
import system { Setting }
import web
import ./api { System }
import ./history { Name }
import ./pace { Pace }
import ./rules { Rules }

type Positive = Int where it >= 1

// One customer, as the file has it.
pub data Entry {
  name: Name,
  url: Setting,
  token: Setting? = none,
  rules: Rules,
  max_parallel: Positive = 4,
  timeout_seconds: Positive = 10,
  settle_seconds: Size = 30,
  calls_per_second: Positive?? = none,  // `some(none)` is a null, which is a mistake
}

pub Entry is Json

// `settle_time` is the longest that an event can take to show in a record, once it has been sent.
pub data Customer {
  name: Name,
  system: System,
  rules: Rules,
  max_parallel: Int,
  settle_time: Duration,
}

pub type Mistake = repeated_name(Text) | bad_url(Text) | bad_token(Text) | null_pace(Text)

Mistake is Shown {
  fn text(self) -> LogLine {
    match self {
      :repeated_name(name) => "customer {name} is listed twice"
      :bad_url(name) => "the url of customer {name} isn't an http or https address"
      :bad_token(name) => "the token of customer {name} needs an https url, and can't have spaces"
      :null_pace(name) => "the calls_per_second of customer {name} can't be null"
    }
  }
}

// Returns the customers by their names.
pub fn from_entries(entries: [Entry]) -> Map<Text, Customer> {
  // Each has the system, the rules, the settle time and the pace of its own entry.
  claim if succeeds {
    result.size == entries.size and every entry in entries {
      result.get(entry.name) is some(customer)
        and identical(customer.rules, entry.rules)
        and customer.settle_time == Duration.from_seconds(entry.settle_seconds)
        and customer.system.pace?.calls_per_second == (entry.calls_per_second else none)
        and any client_for(own) returned client {
          identical(own, entry) and identical(client, customer.system.client)
        }
    }
  }

  var customers = Map<Text, Customer>()
  for entry in entries {
    if customers.has(entry.name) { fail Mistake.repeated_name(entry.name) }
    customers[entry.name] = Customer {
      name: entry.name,
      system: System { client: client_for(entry), pace: pace_for(entry) },
      rules: entry.rules,
      max_parallel: entry.max_parallel,
      settle_time: Duration.from_seconds(entry.settle_seconds),
    }
  }

  customers
}

fn pace_for(entry: Entry) -> Pace? {
  given = try entry.calls_per_second
  Pace { customer: entry.name, calls_per_second: given else fail Mistake.null_pace(entry.name) }
}

fn client_for(entry: Entry) -> web.Client {
  url = settings.parse_url(entry.url) else fail Mistake.bad_url(entry.name)
  site = web.site(url) catch _ { fail Mistake.bad_url(entry.name) }
  var client = web.Client { site, timeout: Duration.from_seconds(entry.timeout_seconds) }
  if entry.token is some(token) {
    client.auth = web.bearer_from_secret("{token}", url) catch _ {
      fail Mistake.bad_token(entry.name)
    }
  }

  client
}
