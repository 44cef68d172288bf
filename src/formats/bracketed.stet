// Values that nest in braces and brackets, which are much the same in each format that has them.
import scan { Scanner }
import ./layers { MappingKey }
import ./quoting { Quoting }
import ./scanning { blanks, opening_quote, read_bare, read_quoted, skip_line, starts_with_mark }
import ./spans { Span, Members, add_layer, joined }

pub table Dialect | separator: Str | comment: Str | single_quotes: Quoting
    | double_quotes: Quoting {
  json | ":" | "//" | :escaped     | :escaped
  yaml | ":" | "#"  | :yaml_single | :yaml_double
  toml | "=" | "#"  | :literal     | :escaped
}

fn Dialect.quoting(self, quote: Str) -> Quoting {
  if quote == "'" { @single_quotes } else { @double_quotes }
}

const whitespace = ascii_set(" \t\r\n")
const value_ends = ascii_set(",]}#/\r\n")
const yaml_value_ends = ascii_set(",]}\r\n")
const property_ends = ascii_set(",]} \t\r\n")
const after_yaml_colon = ascii_set(",[]\{} \t\r\n")
const key_ends = ascii_set(".=:,[]\{}# \t\r\n")

// Skips whitespace and comments, across lines.
pub fn skip_filler(edit input: Scanner, dialect: Dialect) {
  loop {
    input.skip_while(whitespace)
    if input.eat(dialect.comment) {
      skip_line(edit input)
    } else if dialect == :json and input.eat("/*") {
      _ = input.eat_until_text("*/")
      if not input.eat("*/") { fail input.error("a comment is never closed") }
    } else {
      return
    }
  }
}

// Reads past YAML's `&anchor` and `!tag`, and returns the anchors' names.
pub fn read_anchors(edit input: Scanner) -> List<Text> {
  var anchors = List<Text>()
  while input.peek_byte() is some('&' | '!') {
    if input.eat_until_one_of(property_ends).strip_prefix("&") is some(name) { anchors.push(name) }
    input.skip_while(blanks)
  }

  anchors
}

// Inside brackets, anchors and tags may be spread over several lines.
fn read_spread_anchors(edit input: Scanner) -> List<Text> {
  var anchors = List<Text>()
  while input.peek_byte() is some('&' | '!') {
    anchors.append(read_anchors(edit input))
    skip_filler(edit input, :yaml)
  }

  anchors
}

// Reads a key such as `a."b c".d`.
pub fn read_key(edit input: Scanner, dialect: Dialect) -> Text {
  var parts = List<Text>()
  loop {
    input.skip_while(blanks)
    if opening_quote(input) is some(quote) {
      parts.push(read_quoted_key(edit input, dialect, quote))
    } else {
      name = input.eat_until_one_of(key_ends)
      if name.is_empty() { fail input.error("expected a key") }
      parts.push(name)
    }

    input.skip_while(blanks)
    if not input.eat(".") { return parts.join(".") }
  }
}

fn read_yaml_key(edit input: Scanner) -> MappingKey {
  if starts_with_mark(input.rest, "?") {
    _ = input.eat("?")
    skip_filler(edit input, :yaml)
  }

  start = input.offset()
  _ = read_spread_anchors(edit input)
  properties = input.text_since(start)
  match opening_quote(input) {
    some(quote) =>
      MappingKey.in_yaml(properties, read_quoted_key(edit input, :yaml, quote), is_quoted: true)
    none => MappingKey.in_yaml(properties, read_bare_yaml_key(edit input), is_quoted: false)
  }
}

// A colon is part of a bare key if more of the key follows it, as in `http://host`.
fn read_bare_yaml_key(edit input: Scanner) -> Text {
  from = input.offset()
  var end = from
  loop {
    is_done = match input.rest.bytes {
      [':', next, ..] => after_yaml_colon.has(next)
      ['#', ..] => end < input.offset()
      [byte, ..] => yaml_value_ends.has(byte)
      [] => true
    }

    if is_done { return input.text[from..end] }
    _ = input.next()
    end = input.offset()
    input.skip_while(blanks)
  }
}

// In a YAML list, `[x: 1]` is short for `[{x: 1}]`.
fn is_at_yaml_pair(input: Scanner) -> Bool {
  var ahead = copy input
  _ = read_spread_anchors(edit ahead)
  if ahead.peek_byte() is some('{' | '[') { return false }
  _ = read_yaml_key(edit ahead)
  skip_filler(edit ahead, :yaml)
  ahead.peek_byte() == ':'
}

fn read_yaml_pair(edit input: Scanner, parent: Str, edit spans: List<Span>) {
  first_span = spans.size
  key = read_member(edit input, :yaml, parent, edit spans)
  var members = Members()
  members.add(key, first_span, edit spans)
  members.add_layers(edit spans)
}

// Reads `key = value` or `key: value`, and returns the key.
pub fn read_member(
  edit input: Scanner,
  dialect: Dialect,
  parent: Str,
  edit spans: List<Span>,
) -> MappingKey {
  key = if dialect == :yaml {
    read_yaml_key(edit input)
  } else {
    MappingKey { text: read_key(edit input, dialect) }
  }

  skip_filler(edit input, dialect)
  if not input.eat(dialect.separator) {
    if dialect == :yaml { return key }  // A key needn't have a value there.
    fail input.error("expected '{dialect.separator}'")
  }

  skip_filler(edit input, dialect)
  read_value(edit input, dialect, joined(parent, key.text), edit spans)
  key
}

// Adds a span for the value, or for each one inside it. A list's items are numbered from 0.
pub fn read_value(edit input: Scanner, dialect: Dialect, key: Str, edit spans: List<Span>) {
  max_depth 1000  // Far deeper than any settings, and well within the stack.

  start = input.offset()
  first_span = spans.size
  anchors: List<Text> = if dialect == :yaml { read_spread_anchors(edit input) } else { [] }
  has_properties = input.offset() > start
  if input.eat("\{") {
    var members = Members()
    while has_item(edit input, dialect, "}") {
      first_of_member = spans.size
      member_key = read_member(edit input, dialect, key, edit spans)
      members.add(member_key, first_of_member, edit spans)
      end_item(edit input, dialect, "}")
    }

    if dialect == :yaml { members.add_layers(edit spans) }
  } else if input.eat("[") {
    var index = 0
    while has_item(edit input, dialect, "]") {
      item = joined(key, "{index}")
      if dialect == :yaml and is_at_yaml_pair(input) {
        read_yaml_pair(edit input, item, edit spans)
      } else {
        read_value(edit input, dialect, item, edit spans)
      }

      end_item(edit input, dialect, "]")
      index += 1
    }
  } else {
    span = read_scalar(edit input, dialect, key)
    spans.push(if has_properties { Span { ..span, from: start } } else { span })
  }

  for anchor in anchors { add_layer(edit spans[first_span..], :anchor(anchor)) }
}

fn read_scalar(edit input: Scanner, dialect: Dialect, key: Str) -> Span {
  if opening_quote(input) is some(quote) { return read_string(edit input, dialect, key, quote) }
  if dialect == :yaml { return read_yaml_text(edit input, key) }

  span = read_bare(edit input, key, value_ends, "#")
  if span.from == span.end { fail input.error("expected a value") }
  span
}

// Text with no quotes may run over several lines.
fn read_yaml_text(edit input: Scanner, key: Str) -> Span {
  var span = Span { ..read_bare(edit input, key, yaml_value_ends, "#"), quoting: :yaml_bare }
  loop {
    input.skip_while(whitespace)
    if input.peek_byte() is none | some(',' | ']' | '}' | '#') { return span }
    span.end = read_bare(edit input, key, yaml_value_ends, "#").end
  }
}

fn read_string(edit input: Scanner, dialect: Dialect, key: Str, quote: Str) -> Span {
  is_triple = dialect == :toml and input.rest.starts_with(quote.repeat(3))
  var span = read_quoted(edit input, key, quote.repeat(if is_triple { 3 } else { 1 }))

  // In TOML the text itself may end with quotes, and in YAML '' stands for one.
  while is_triple and input.eat(quote) { span.end += 1 }
  while dialect == :yaml and input.rest.starts_with("'") {
    span.end = read_quoted(edit input, key, "'").end
  }

  Span { ..span, quoting: dialect.quoting(quote) }
}

// Reads a key that's in quotes, and returns the text that it stands for.
pub fn read_quoted_key(edit input: Scanner, dialect: Dialect, quote: Str) -> Text {
  read_string(edit input, dialect, "", quote).meaning(input.text)
}

fn has_item(edit input: Scanner, dialect: Dialect, closer: Str) -> Bool {
  skip_filler(edit input, dialect)
  not input.eat(closer)
}

fn end_item(edit input: Scanner, dialect: Dialect, closer: Str) {
  skip_filler(edit input, dialect)
  if not input.eat(",") and not input.rest.starts_with(closer) {
    fail input.error("expected ',' or '{closer}'")
  }
}

// Comments and trailing commas are allowed, as in .NET's appsettings.json.
pub fn read_json(edit input: Scanner) -> List<Span> {
  var spans = List<Span>()
  skip_filler(edit input, :json)
  read_value(edit input, :json, "", edit spans)
  skip_filler(edit input, :json)
  if not input.is_at_end() { fail input.error("expected the end of the file") }
  spans
}
