// Plans for the tests of several modules.
import ./call_map { CallMap }
import ./floors { read_floors, slowest }
import ./network { Network }
import ./plan { Entry, Plan, Setting }
import ./settings_file { SettingsFile }
import ./waits { Amount, Call, Step }

pub fn timeout(current: Amount, floor: Amount, helper: Size, is_pinned: Bool = false) -> Setting {
  Setting { kind: :timeout, current, floor, is_pinned, helpers: [helper] }
}

pub fn retries(current: Amount, is_pinned: Bool = false, min_retries: Amount = 0) -> Setting {
  Setting { kind: :retries, current, is_pinned, min_retries }
}

// The call whose retries and timeout are the given pair of settings, counting from 0.
pub fn call(helper: Size, pair: Size) -> Step {
  :call(Call { helper, retries: 2 * pair, timeout: 2 * pair + 1 })
}

// Operation 0 does nothing, and the last one is the entry.
pub fn plan_of(settings: [Setting], callers: [Step], deadline: Amount) -> Plan {
  var operations: List<Step> = [:own_work(0)]
  operations.extend(callers)
  Plan.of(settings, operations, [Entry { operation: callers.size, deadline }])
    else panic("the sample is in order")
}

// `services` is the inside of the map's object of services, and the entry is `shop`. They can use
// one settings file, all.env. The floors are 100 for stock, 200 for pay and 50 for bank.
pub fn network_of(services: Str, settings: Str, deadline: Int = 1000) -> Network {
  network_under(`"entry": "shop", "deadline_ms": ` + "{deadline}", services, settings)
}

// The same, with `entries` as the fields that give the map's entries and their deadlines.
pub fn network_under(entries: Str, services: Str, settings: Str) -> Network {
  map = CallMap.parse("\{{entries}, \"services\": \{{services}}}")
  files: Map<Text, SettingsFile> = Map.of_pairs([("all.env", SettingsFile.parse(settings, :env))])
  Network.of(map, files, read_floors("service,ms\nstock,100\npay,200\nbank,50\n", slowest))
}
