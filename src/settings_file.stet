// A service's settings file. It's never reformatted: a value is found by its key, and only that
// value's own bytes are replaced.
import scan
import ./formats/env { read_env }
import ./formats/ini { read_ini }
import ./formats/json { read_json }
import ./formats/properties { read_properties }
import ./formats/references { Contents, References }
import ./formats/spans { Span }
import ./formats/toml { read_toml }
import ./formats/yaml { read_yaml }

pub type Format = json | yaml | toml | env | properties | ini

pub fn format_of(path: Str) -> Format? {
  name = path.cut_last('/').1 else path
  match name.cut_last('.').1 else "" {
    "json" | "jsonc" => :json
    "yaml" | "yml" => :yaml
    "toml" => :toml
    "properties" => :properties
    "ini" | "cfg" => :ini
    "env" => :env
    else => if name.starts_with(".env.") { :env } else { none }
  }
}

pub type SettingsFile {
  pub readonly text: Text,
  spans: Map<Text, List<Span>>,
  references: References,
}

// Settings files by their paths.
pub type Files = Map<Text, SettingsFile>

pub table KeyProblem | message: Str {
  missing            | "isn't set to a value in this file"
  repeated           | "is set more than once, or is under a key that is, so it's unclear which one counts"
}

pub data Edit { key: Text, value: Text }

pub fn SettingsFile.parse(text: Str, format: Format) -> SettingsFile {
  claim if succeeds { result.text == text }

  var input = scan.new(text)
  _ = input.eat("\u{feff}")
  Contents { spans, references } = match format {
    :json => read_json(edit input)
    :yaml => read_yaml(edit input)
    :toml => read_toml(edit input)
    :env => read_env(edit input)
    :properties => read_properties(edit input)
    :ini => read_ini(edit input)
  }

  SettingsFile { text, spans: spans.group_by(span => span.key), references }
}

fn SettingsFile.span(self, key: Str) -> read Span? {
  found = try @spans.get(key)
  if found.size == 1 and not found[0].is_replaced { found[0] } else { none }
}

// Returns none unless the key is set exactly once, and nothing later replaces it.
pub fn SettingsFile.find(self, key: Str) -> Str? {
  span = try @span(key)
  @text.slice(span.from, span.end)
}

pub fn SettingsFile.value(self, key: Str) -> Str {
  if not @spans.has(key) { fail KeyProblem.missing }
  if @span(key) is none { fail KeyProblem.repeated }
  @find(key) else panic("a span is a part of the text")
}

// The keys of this file for which the other has a different value, or none.
pub fn SettingsFile.keys_that_differ(self, other: SettingsFile) -> List<Text> {
  claim every key: Text {
    if @find(key) is some(text) { result.has(key) or other.find(key) == text }
  }

  @spans.keys().filter(key => @find(key) != other.find(key))
}

// The key of another setting in the file that takes its value from this one.
pub fn SettingsFile.follower_of(self, key: Str) -> Text? { @references.follower_of(try @span(key)) }

// The text as far as `end`, with these values replaced and every other byte kept. It's none unless
// the edits are in the file's order.
pub spec fn SettingsFile.spliced(self, edits: [Edit], end: Int) -> [u8]? {
  if not (0 <= end <= @text.size) { return none }
  last = edits.last() else return @text.bytes[..end]
  span = try @span(last.key)
  if span.end > end { return none }
  (try @spliced(edits[..edits.size - 1], span.from)) + last.value.bytes + @text.bytes[span.end..end]
}

pub spec fn SettingsFile.becomes(self, text: Text, edits: [Edit]) -> Bool {
  any ordered: List<Edit> {
    is_permutation(ordered, edits) and @spliced(ordered, @text.size) == text.bytes
  }
}

// The file's text with these values replaced. Each edit needs a different key, which has a value.
pub fn SettingsFile.edited(self, edits: [Edit]) -> Text {
  claim @becomes(result, edits)

  ordered = edits.sorted_by(change => @span_to_edit(change.key).from)
  var text = "", done: Size = 0
  for at, change in ordered {
    invariant every end in done..=@text.size {
      @spliced(ordered[..at], end) == text.bytes + @text.bytes[done..end]
    }

    span = @span_to_edit(change.key)
    text.add(@text[done..span.from])
    text.add(change.value)
    done = span.end
  }

  text + @text[done..]
}

fn SettingsFile.span_to_edit(self, key: Str) -> read Span {
  @span(key) else panic("only a value that was read is edited")
}
