// A service's settings file. It's never reformatted: a value is found by its key, and only that
// value's own bytes are replaced.
import scan
import ./formats/bracketed
import ./formats/entries { Entry }
import ./formats/flat
import ./formats/references { References }
import ./formats/toml
import ./formats/yaml

pub type Format = json | yaml | toml | env | properties | ini

pub fn format_of(path: Str) -> Format? {
  name = path.cut_last('/').1 else path
  match name.cut_last('.').1 else "" {
    "json" | "jsonc" => :json
    "yaml" | "yml" => :yaml
    "toml" => :toml
    "properties" => :properties
    "ini" | "cfg" => :ini
    "env" => :env
    else => if name.starts_with(".env.") { :env } else { none }
  }
}

pub type SettingsFile {
  pub readonly text: Text,
  entries: Map<Text, List<Entry>>,
  references: References,
}

// Settings files by their paths.
pub type Files = Map<Text, SettingsFile>

pub table KeyProblem | message: Str {
  missing            | "isn't set to a value in this file"
  repeated           | "is set more than once, so it's unclear which one counts"
}

pub data Edit { key: Text, value: Text }

pub fn SettingsFile.parse(text: Str, format: Format) -> SettingsFile {
  var input = scan.new(text)
  _ = input.eat("\u{feff}")
  entries = match format {
    :json => bracketed.read_json(edit input)
    :yaml => yaml.read_yaml(edit input)
    :toml => toml.read_toml(edit input)
    :env => flat.read_env(edit input)
    :properties => flat.read_properties(edit input)
    :ini => flat.read_ini(edit input)
  }

  references = match format {
    :json | :yaml | :toml | :properties => References.find(text, entries)
    :env => References.find_in_env(text, entries)
    :ini => References.find_in_ini(text, entries)
  }

  SettingsFile { text, entries: entries.group_by(entry => entry.key), references }
}

fn SettingsFile.entry(self, key: Str) -> read Entry? {
  found = try @entries.get(key)
  if found.size == 1 { found[0] } else { none }
}

// Returns none unless the key is set exactly once.
pub fn SettingsFile.find(self, key: Str) -> Str? {
  entry = try @entry(key)
  @text.slice(entry.from, entry.end)
}

pub fn SettingsFile.value(self, key: Str) -> Str {
  found = @entries.get(key) else fail KeyProblem.missing
  if found.size > 1 { fail KeyProblem.repeated }
  @find(key) else panic("an entry is a part of the text")
}

// The key of another setting in the file that takes its value from this one.
pub fn SettingsFile.follower_of(self, key: Str) -> Text? {
  @references.follower_of(try @entry(key))
}

// The file's text with these values replaced. Each edit needs a different key, which has a value.
pub fn SettingsFile.edited(self, edits: [Edit]) -> Text {
  var places = edits.map(change => {
    entry = @entry(change.key) else panic("only a value that was read is edited")
    (entry.from, entry.end, change.value)
  })

  places.sort()
  var text = "", done: Size = 0
  for (from, end, value) in places {
    text.add(@text[done..from])
    text.add(value)
    done = end
  }

  text + @text[done..]
}
