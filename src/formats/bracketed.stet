// Values that nest in braces and brackets, which are much the same in each format that has them.
import scan { Scanner }
import ./dialects { Dialect, read_quoted_key, read_string, skip_filler }
import ./layers { MappingKey }
import ./scanning { blanks, opening_quote, read_bare, whitespace }
import ./spans { Members, Span, add_layer, joined }
import ./yaml_keys { Layout, is_at_brackets, read_anchors, read_yaml_key }

const value_ends = ascii_set(",]}#/\r\n")
const key_ends = ascii_set(".=:,[]\{}# \t\r\n")

// Reads a key such as `a."b c".d`.
pub fn read_key(edit input: Scanner, dialect: Dialect) -> Text {
  var parts = List<Text>()
  loop {
    input.skip_while(blanks)
    if opening_quote(input) is some(quote) {
      parts.push(read_quoted_key(edit input, dialect, quote))
    } else {
      name = input.eat_until_one_of(key_ends)
      if name.is_empty() { fail input.error("expected a key") }
      parts.push(name)
    }

    input.skip_while(blanks)
    if not input.eat(".") { return parts.join(".") }
  }
}

// In a YAML list, `[x: 1]` is short for `[{x: 1}]`.
fn is_at_yaml_pair(input: Scanner) -> Bool {
  if is_at_brackets(input, :bracketed) { return false }
  var ahead = copy input
  _ = read_yaml_key(edit ahead, :bracketed)
  skip_filler(edit ahead, :yaml)
  ahead.peek_byte() == ':'
}

fn read_yaml_pair(edit input: Scanner, parent: Str, edit spans: List<Span>) {
  first_span = spans.size
  key = read_member(edit input, :yaml, parent, edit spans)
  var members = Members()
  members.add(key, first_span, edit spans)
  members.add_layers(edit spans)
}

// Reads `key = value` or `key: value`, and returns the key.
pub fn read_member(
  edit input: Scanner,
  dialect: Dialect,
  parent: Str,
  edit spans: List<Span>,
) -> MappingKey {
  key = if dialect == :yaml {
    read_yaml_key(edit input, :bracketed)
  } else {
    MappingKey { text: read_key(edit input, dialect) }
  }

  skip_filler(edit input, dialect)
  if not input.eat(dialect.separator) {
    if dialect == :yaml { return key }  // A key needn't have a value there.
    fail input.error("expected '{dialect.separator}'")
  }

  skip_filler(edit input, dialect)
  read_value(edit input, dialect, joined(parent, key.text), edit spans)
  key
}

// Adds a span for the value, or for each one inside it. A list's items are numbered from 0.
pub fn read_value(edit input: Scanner, dialect: Dialect, key: Str, edit spans: List<Span>) {
  max_depth 1000  // Far deeper than any settings, and well within the stack.

  start = input.offset()
  first_span = spans.size
  anchors: List<Text> = if dialect == :yaml { read_anchors(edit input, :bracketed) } else { [] }
  has_properties = input.offset() > start
  if input.eat("\{") {
    var members = Members()
    while has_item(edit input, dialect, "}") {
      first_of_member = spans.size
      member_key = read_member(edit input, dialect, key, edit spans)
      members.add(member_key, first_of_member, edit spans)
      end_item(edit input, dialect, "}")
    }

    if dialect == :yaml { members.add_layers(edit spans) }
  } else if input.eat("[") {
    var index = 0
    while has_item(edit input, dialect, "]") {
      item = joined(key, "{index}")
      if dialect == :yaml and is_at_yaml_pair(input) {
        read_yaml_pair(edit input, item, edit spans)
      } else {
        read_value(edit input, dialect, item, edit spans)
      }

      end_item(edit input, dialect, "]")
      index += 1
    }
  } else {
    span = read_scalar(edit input, dialect, key)
    spans.push(if has_properties { Span { ..span, from: start } } else { span })
  }

  for anchor in anchors { add_layer(edit spans[first_span..], :anchor(anchor)) }
}

fn read_scalar(edit input: Scanner, dialect: Dialect, key: Str) -> Span {
  if opening_quote(input) is some(quote) { return read_string(edit input, dialect, key, quote) }
  if dialect == :yaml { return read_yaml_text(edit input, key) }

  span = read_bare(edit input, key, value_ends, "#")
  if span.from == span.end { fail input.error("expected a value") }
  span
}

// Text with no quotes may run over several lines.
fn read_yaml_text(edit input: Scanner, key: Str) -> Span {
  ends = Layout.bracketed.text_ends
  var span = Span { ..read_bare(edit input, key, ends, "#"), quoting: :yaml_bare }
  loop {
    input.skip_while(whitespace)
    if input.peek_byte() is none | some(',' | ']' | '}' | '#') { return span }
    span.end = read_bare(edit input, key, ends, "#").end
  }
}

fn has_item(edit input: Scanner, dialect: Dialect, closer: Str) -> Bool {
  skip_filler(edit input, dialect)
  not input.eat(closer)
}

fn end_item(edit input: Scanner, dialect: Dialect, closer: Str) {
  skip_filler(edit input, dialect)
  if not input.eat(",") and not input.rest.starts_with(closer) {
    fail input.error("expected ',' or '{closer}'")
  }
}
