// The numbers in the settings files that the map's calls use.
import ./call_map { Service }
import ./notation { read_count, read_duration, write_duration }
import ./problem { problem }
import ./settings_file { SettingsFile }
import ./waits { Amount }

pub data Place { file: Text, key: Text }

pub fn Place.describe(self) -> Text { "{@key} in {@file}" }

pub table Role | noun: Str {
  timeout      | "a timeout"
  retries      | "a count of retries"
  attempts     | "a count of attempts"
  pause        | "a pause"
}

// `amount` is in milliseconds or in retries, however the file's `text` has it.
pub data Number {
  place: Place,
  role: Role,
  text: Text,
  amount: Amount,
  in_seconds: Bool,
  is_pinned: Bool,
}

// What the file has to say for this number to become `amount`.
pub fn Number.spell(self, amount: Amount) -> Text {
  match @role {
    :timeout | :pause => write_duration(amount, @text, @in_seconds)
    :retries => "{amount}"
    :attempts => "{amount + 1}"
  }
}

// Services may share a file. What one of them says of a key then holds for them all.
pub type Places {
  files: read Map<Text, SettingsFile>,
  pinned: Set<Place>,
  in_seconds: Set<Place>,
  roles: Map<Place, Role>,
}

// `files` has every file that the services name.
pub fn Places.new(services: [Service], files: Map<Text, SettingsFile>) -> Places {
  var pinned = Set<Place>(), in_seconds = Set<Place>()
  for service in services {
    for key in service.pinned { pinned.add(place_of(service, key)) }
    for key in service.in_seconds { in_seconds.add(place_of(service, key)) }
  }

  Places { files, pinned, in_seconds, roles: Map() }
}

fn place_of(service: Service, key: Str) -> Place {
  file = service.file
    else fail problem("the map names the key {key}, but gives {service.name} no settings file")
  Place { file, key }
}

pub fn Places.read(edit self, service: Service, key: Str, role: Role) -> Number {
  place = place_of(service, key)
  first_role = @roles.get_or_insert(place, role)
  if first_role != role {
    fail problem("the map uses {place.describe()} as both {first_role.noun} and {role.noun}")
  }

  file = @files.get(place.file) else panic("every service's file was read")
  text = file.value(key) catch e { fail problem("{place.file}: {key} {e.message}") }
  in_seconds = @in_seconds.has(place)
  amount = read_amount(text, role, in_seconds) catch e {
    fail problem("{place.file}: {key} is '{text}', {e.message}")
  }

  Number { role, text, amount, in_seconds, is_pinned: @pinned.has(place), place }
}

pub table Misreading | message: Str {
  not_a_duration     | "which isn't a whole number of milliseconds, such as 250, 250ms or 1.5s"
  not_a_count        | "which isn't a count"
  zero_timeout       | "which many clients take to mean no timeout at all"
  zero_attempts      | "but a call needs at least one attempt"
}

fn read_amount(text: Str, role: Role, in_seconds: Bool) -> Amount {
  written = match role {
    :timeout | :pause => read_duration(text, in_seconds) else fail Misreading.not_a_duration
    :retries | :attempts => read_count(text) else fail Misreading.not_a_count
  }

  amount_of(written, role)
}

// Turns a number as it's written into milliseconds or retries.
pub fn amount_of(written: Amount, role: Role) -> Amount {
  match role {
    :timeout if written == 0 => fail Misreading.zero_timeout
    :attempts => Amount.of(written - 1) else fail Misreading.zero_attempts
    else => written
  }
}

// A misspelled key would leave the real one unpinned, or read in the wrong unit.
pub fn Places.refuse_unused_keys(self) {
  for place in @pinned.union(@in_seconds) {
    if not @roles.has(place) {
      fail problem("the map lists {place.describe()}, but no call uses that key")
    }
  }
}
