// The numbers in the settings files that the map's calls use.
import ./call_map { Operation }
import ./notation { read_count, read_duration, write_duration }
import ./problem { problem }
import ./settings_file { Files }
import ./waits { Amount }

pub data Place { file: Text, key: Text }

pub fn Place.describe(self) -> Text { "{@key} in {@file}" }

pub table Role | noun: Str {
  timeout      | "a timeout"
  retries      | "a count of retries"
  attempts     | "a count of attempts"
  pause        | "a pause"
}

// `amount` is in milliseconds or in retries, however the file's `text` has it.
pub data Number {
  place: Place,
  role: Role,
  text: Text,
  amount: Amount,
  in_seconds: Bool,
  in_whole_seconds: Bool,
  is_pinned: Bool,
}

// What the file has to say for this number to become `amount`.
pub fn Number.spell(self, amount: Amount) -> Text {
  match @role {
    :timeout | :pause => write_duration(amount, @text, @in_seconds)
    :retries => "{amount}"
    :attempts => "{amount + 1}"
  }
}

// What other files say for this number.
pub fn Number.amount_in(self, files: Files) -> Amount? {
  text = try (try files.get(@place.file)).find(@place.key)
  read_amount(text, @role, @in_seconds) catch _ { return none }
}

// Services may share a file. What one of them says of a key then holds for them all.
pub spec fn is_pinned(operations: [Operation], place: Place) -> Bool {
  any operation in operations {
    operation.file == place.file and operation.pinned.has(place.key)
  }
}

pub spec fn is_in_seconds(operations: [Operation], place: Place) -> Bool {
  any operation in operations {
    operation.file == place.file and operation.in_seconds.has(place.key)
  }
}

pub spec fn text_at(files: Files, place: Place) -> Str? {
  (try files.get(place.file)).find(place.key)
}

// A timeout at this place takes only whole seconds, since it has no decimal point and no unit.
pub spec fn is_in_whole_seconds(operations: [Operation], files: Files, place: Place) -> Bool {
  is_in_seconds(operations, place)
    and text_at(files, place) is some(text)
    and read_count(text) is not none
}

// What the files say at this place, in milliseconds or in retries.
pub spec fn amount_at(operations: [Operation], files: Files, place: Place, role: Role) -> Amount? {
  text = try text_at(files, place)
  match role {
    :timeout | :pause => read_duration(text, is_in_seconds(operations, place))
    :retries => read_count(text)
    :attempts => Amount.of((try read_count(text)) - 1)
  }
}

// The number is as the map and the files have it.
pub spec fn is_read(operations: [Operation], files: Files, number: Number) -> Bool {
  amount_at(operations, files, number.place, number.role) == number.amount
    and number.is_pinned == is_pinned(operations, number.place)
    and number.in_seconds == is_in_seconds(operations, number.place)
    and number.in_whole_seconds
      == (number.role == :timeout and is_in_whole_seconds(operations, files, number.place))
}

pub type Places {
  pub readonly operations: ProofOnly<List<Operation>>,
  pub readonly files: read Files,
  pinned: Set<Place>,
  in_seconds: Set<Place>,
  pub readonly roles: Map<Place, Role>,
}
  claim every place: Place { @pinned.has(place) == is_pinned(@operations, place) }
  claim every place: Place { @in_seconds.has(place) == is_in_seconds(@operations, place) }

// `files` has every file that the operations name.
pub fn Places.new(operations: [Operation], files: Files) -> Places {
  claim if succeeds {
    result.operations == operations and identical(result.files, files)
  }

  var pinned = Set<Place>(), in_seconds = Set<Place>()
  for operation in operations {
    add_places(edit pinned, operation, operation.pinned)
    add_places(edit in_seconds, operation, operation.in_seconds)
  }

  Places { operations: proof_only(operations), files, pinned, in_seconds, roles: Map() }
}

fn add_places(edit places: Set<Place>, operation: Operation, keys: [Text]) {
  claim if succeeds {
    every place: Place {
      places.has(place)
        == ((old places).has(place) or (operation.file == place.file and keys.has(place.key)))
    }
  }

  for key in keys { places.add(place_of(operation, key)) }
}

fn place_of(operation: Operation, key: Str) -> Place {
  file = operation.file
    else fail problem("the map names the key {key}, but gives {operation.name} no settings file")
  Place { file, key }
}

pub fn Places.read(edit self, operation: Operation, key: Str, role: Role) -> Number {
  claim if succeeds {
    operation.file == result.place.file
      and result.place.key == key
      and result.role == role
      and is_read(@operations, @files, result)
  }

  // A key keeps the one meaning that it was first read with.
  claim if succeeds { @roles.get(result.place) == role }
  claim every known, meaning in old @roles { @roles.get(known) == meaning }

  place = place_of(operation, key)
  first_role = @roles.get_or_insert(place, role)
  if first_role != role {
    fail problem("the map uses {place.describe()} as both {first_role.noun} and {role.noun}")
  }

  file = @files.get(place.file) else panic("every service's file was read")
  text = file.value(key) catch e { fail problem("{place.file}: {key} {e.message}") }
  in_seconds = @in_seconds.has(place)
  amount = read_amount(text, role, in_seconds) catch e {
    fail problem("{place.file}: {key} is '{text}', {e.message}")
  }

  in_whole_seconds = role == :timeout and in_seconds and read_count(text) is not none
  Number { role, text, amount, in_seconds, in_whole_seconds, is_pinned: @pinned.has(place), place }
}

pub table Misreading | message: Str {
  not_a_duration     | "which isn't a whole number of milliseconds, such as 250, 250ms or 1.5s"
  not_a_count        | "which isn't a count"
  zero_timeout       | "which many clients take to mean no timeout at all"
  zero_attempts      | "but a call needs at least one attempt"
}

fn read_amount(text: Str, role: Role, in_seconds: Bool) -> Amount {
  written = match role {
    :timeout | :pause => read_duration(text, in_seconds) else fail Misreading.not_a_duration
    :retries | :attempts => read_count(text) else fail Misreading.not_a_count
  }

  amount_of(written, role)
}

// Turns a number as it's written into milliseconds or retries.
pub fn amount_of(written: Amount, role: Role) -> Amount {
  match role {
    :timeout if written == 0 => fail Misreading.zero_timeout
    :attempts => Amount.of(written - 1) else fail Misreading.zero_attempts
    else => written
  }
}

// A misspelled key would leave the real one unpinned, or read in the wrong unit.
pub fn Places.refuse_unused_keys(self) {
  for place in @pinned.union(@in_seconds) {
    if not @roles.has(place) {
      fail problem("the map lists {place.describe()}, but no call uses that key")
    }
  }
}
