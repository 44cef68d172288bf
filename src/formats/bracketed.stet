// Values that nest in braces and brackets, which are much the same in each format that has them.
import scan { Scanner }
import ./entries { Entry, blanks, joined, opening_quote, read_bare, read_quoted, skip_line }

pub table Dialect | separator: Str | comment: Str {
  json            | ":"            | "//"
  toml            | "="            | "#"
}

const whitespace = ascii_set(" \t\r\n")
const value_ends = ascii_set(",]}#/\r\n")
const key_ends = ascii_set(".=:,[]\{}# \t\r\n")

// Skips whitespace and comments, across lines.
pub fn skip_filler(edit input: Scanner, dialect: Dialect) {
  loop {
    input.skip_while(whitespace)
    if input.eat(dialect.comment) {
      skip_line(edit input)
    } else if dialect == :json and input.eat("/*") {
      _ = input.eat_until_text("*/")
      if not input.eat("*/") { fail input.error("a comment is never closed") }
    } else {
      return
    }
  }
}

// Reads a key such as `a."b c".d`.
pub fn read_key(edit input: Scanner) -> Text {
  var parts = List<Text>()
  loop {
    input.skip_while(blanks)
    if opening_quote(input) is some(quote) {
      name = read_quoted(edit input, "", quote)
      parts.push(input.text[name.from..name.end])
    } else {
      name = input.eat_until_one_of(key_ends)
      if name.is_empty() { fail input.error("expected a key") }
      parts.push(name)
    }

    input.skip_while(blanks)
    if not input.eat(".") { return parts.join(".") }
  }
}

// Reads `key = value` or `key: value`.
pub fn read_member(edit input: Scanner, dialect: Dialect, parent: Str, edit entries: List<Entry>) {
  key = joined(parent, read_key(edit input))
  skip_filler(edit input, dialect)
  if not input.eat(dialect.separator) { fail input.error("expected '{dialect.separator}'") }
  skip_filler(edit input, dialect)
  read_value(edit input, dialect, key, edit entries)
}

// Adds an entry for the value, or for each one inside it. A list's items are numbered from 0.
pub fn read_value(edit input: Scanner, dialect: Dialect, key: Str, edit entries: List<Entry>) {
  max_depth 1000  // Far deeper than any settings, and well within the stack.

  if input.eat("\{") {
    while has_item(edit input, dialect, "}") {
      read_member(edit input, dialect, key, edit entries)
      end_item(edit input, dialect, "}")
    }
  } else if input.eat("[") {
    var index = 0
    while has_item(edit input, dialect, "]") {
      read_value(edit input, dialect, joined(key, "{index}"), edit entries)
      end_item(edit input, dialect, "]")
      index += 1
    }
  } else if opening_quote(input) is some(quote) {
    entries.push(read_string(edit input, dialect, key, quote))
  } else {
    entry = read_bare(edit input, key, value_ends, "#")
    if entry.from == entry.end { fail input.error("expected a value") }
    entries.push(entry)
  }
}

fn read_string(edit input: Scanner, dialect: Dialect, key: Str, quote: Str) -> Entry {
  triple = quote.repeat(3)
  if dialect != :toml or not input.rest.starts_with(triple) {
    return read_quoted(edit input, key, quote)
  }

  // The text itself may end with quotes, right before the closing three.
  var entry = read_quoted(edit input, key, triple)
  while input.eat(quote) { entry.end += 1 }
  entry
}

fn has_item(edit input: Scanner, dialect: Dialect, closer: Str) -> Bool {
  skip_filler(edit input, dialect)
  not input.eat(closer)
}

fn end_item(edit input: Scanner, dialect: Dialect, closer: Str) {
  skip_filler(edit input, dialect)
  if not input.eat(",") and not input.rest.starts_with(closer) {
    fail input.error("expected ',' or '{closer}'")
  }
}

// Comments and trailing commas are allowed, as in .NET's appsettings.json.
pub fn read_json(edit input: Scanner) -> List<Entry> {
  var entries = List<Entry>()
  skip_filler(edit input, :json)
  read_value(edit input, :json, "", edit entries)
  skip_filler(edit input, :json)
  if not input.is_at_end() { fail input.error("expected the end of the file") }
  entries
}
