// What fitted values mean for the settings files, and how that's reported.
import printf
import unicode
import ./network { Network }
import ./places { Place }
import ./problem { problem }
import ./settings_file { Edit, Files }
import ./waits { Amount, too_long }

pub data Change { place: Place, was: Text, now: Text, reason: Text }

pub spec fn is_changed(network: Network, values: [Amount], place: Place) -> Bool {
  any at, setting in network.plan.settings {
    values.get(at) != setting.current
      and network.numbers.get(at) is some(some(number))
      and number.place == place
  }
}

// Lists the values that differ from what's written, by file and key. `values` has to fit.
pub fn list_changes(network: Network, values: [Amount]) -> List<Change> {
  claim every change in result { is_changed(network, values, change.place) }
  claim every place: Place {
    if is_changed(network, values, place) {
      any change in result { change.place == place }
    }
  }

  var changes = List<Change>()
  for at, setting in network.plan.settings {
    if values[at] == setting.current { continue }
    number = network.numbers[at] else panic("a fixed number is pinned")
    changes.push(Change {
      place: number.place,
      was: number.text,
      now: number.spell(values[at]),
      reason: reason_for(network, values, at),
    })
  }

  changes.sorted_by(change => (change.place.file[..], change.place.key[..]))
}

fn reason_for(network: Network, values: [Amount], at: Size) -> Text {
  setting = network.plan.settings[at]
  if setting.kind == :retries {
    "cut {(setting.current - values[at]).with_noun("retry", "retries")}"
  } else if values[at] < setting.current {
    "trimmed spare time"
  } else {
    "raised to cover {network.describe_need(network.greatest_need(values, at))}"
  }
}

pub spec fn is_followed(files: Files, place: Place) -> Bool {
  files.get(place.file) is some(file) and file.follower_of(place.key) is not none
}

// A setting that follows a changed one would change unreported, whatever its own floor is.
pub fn refuse_side_effects(files: Files, changes: [Change]) {
  claim if succeeds {
    every change in changes { not is_followed(files, change.place) }
  }

  claim if fails {
    any change in changes { is_followed(files, change.place) }
  }

  for Change { place, was, now, .. } in changes {
    file = files.get(place.file) else panic("the number came from this file")
    if file.follower_of(place.key) is some(follower) {
      fail problem(
        "{place.file}: changing {place.key} from {was} to {now} would change {follower} too, "
          + "so give that a value of its own, or pin {place.key}"
      )
    }
  }
}

// The text is that file's, with one or more of the changes made to it.
pub spec fn is_rewritten(files: Files, path: Text, text: Text, changes: [Change]) -> Bool {
  files.get(path) is some(file) and any edits: List<Edit> {
    file.becomes(text, edits) and edits.size > 0 and every made in edits {
      any change in changes {
        change.place == Place { file: path, key: made.key } and change.now == made.value
      }
    }
  }
}

// The new text of each file that changes.
pub fn rewrite(files: Files, changes: [Change]) -> Map<Text, Text> {
  claim every path, text in result { is_rewritten(files, path, text, changes) }
  claim every change in changes { result.has(change.place.file) }
  claim if changes.is_empty() { result.is_empty() }

  var texts = Map<Text, Text>()
  for path, in_file in changes.group_by(change => change.place.file) {
    file = files.get(path) else panic("the number came from this file")
    texts[path] =
      file.edited(in_file.map(change => Edit { key: change.place.key, value: change.now }))
  }

  texts
}

pub fn in_ms(wait: Amount) -> Text {
  if wait == too_long { "longer than can be counted" } else { "{wait.with_commas()} ms" }
}

pub fn report(network: Network, values: [Amount]) -> Text {
  plan = network.plan
  current = plan.current_values()
  changes = list_changes(network, values)
  var waits = ""
  for entry in plan.entries {
    name = printf.replace_control_chars("{network.names[entry.operation]}")
    before = in_ms(plan.worst_wait(entry, current))
    after = in_ms(plan.worst_wait(entry, values))
    wait = if changes.is_empty() { "is {before}" } else { "goes from {before} to {after}" }
    waits.add("The worst wait for {name} {wait}. Its deadline is {in_ms(entry.deadline)}.\n")
  }

  if changes.is_empty() {
    separator = if plan.entries.size > 1 { "\n" } else { " " }
    return "The settings already fit.{separator}{waits}"
  }

  var rows: List<List<Text>> = [["file", "key", "was", "now", "why"]]
  for Change { place, was, now, reason } in changes {
    rows.push([place.file, place.key, was, now, reason])
  }

  unicode.format_table(rows, [:left, :left, :right, :right]) + "\n{waits}"
}
