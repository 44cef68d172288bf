// What every format's reader produces: where each value is, so that it can be replaced in place.
import scan { Scanner }
import ./layers { Layer, MappingKey }
import ./quoting { Quoting }

// `key` is the value's path, joined with dots. `from..end` is its text, inside any quotes.
// `layers` has what's around a YAML value, innermost first.
pub data Span {
  key: Text,
  from: Size,
  end: Size,
  quoting: Quoting = :literal,
  layers: List<Layer> = [],
  section: Text = "",         // The section of an .ini file that it's in.
  is_replaced: Bool = false,  // It's under a key that the same mapping has again further on.
}

// What the value stands for, given the text of its file.
pub fn Span.meaning(self, text: Str) -> Text { @quoting.decode(text[@from..@end]) }

pub fn add_layer(edit spans: [Span], layer: Layer) {
  for edit span in spans {
    // Of keys that are directly inside each other, only the outermost can be merged.
    if layer is :key(_) and span.layers.last() is some(:key(_)) { _ = span.layers.pop() }
    span.layers.push(layer)
  }
}

// The keys in one mapping so far, and the position of each one's first span.
pub type Members {
  positions: Map<Text, Size> = Map(),
  keys: List<MappingKey> = [],
  first_spans: List<Size> = [],
}

pub fn Members.new() -> Members { Members {} }

// If a key is repeated, most readers drop everything that was under it before.
pub fn Members.add(edit self, take key: MappingKey, first_span: Size, edit spans: List<Span>) {
  @first_spans.push(first_span)
  if @positions.get(key.text) is some(earlier) {
    for edit span in spans[@first_spans[earlier]..@first_spans[earlier + 1]] {
      span.is_replaced = true
    }
  }

  @positions[key.text] = @first_spans.size - 1
  @keys.push(key)
}

// Call this when a YAML mapping has ended, since a key overrides a merge from either side of it.
pub fn Members.add_layers(self, edit spans: List<Span>) {
  if @keys.is_empty() { return }
  own_keys = Frozen.of(Set.of(@keys))
  for at, key in @keys {
    end = @first_spans.get(at + 1) else spans.size
    layer: Layer = if key.is_merge() { :merge(own_keys) } else { :key(key) }
    add_layer(edit spans[@first_spans[at]..end], layer)
  }
}

pub const blanks = ascii_set(" \t")
pub const line_ends = ascii_set("\r\n")
pub const no_comments = ascii_set("")

pub fn joined(parent: Str, name: Str) -> Text {
  if parent.is_empty() { name } else { "{parent}.{name}" }
}

pub fn is_at_line_end(input: Scanner) -> Bool { input.peek_byte() is none | some('\r' | '\n') }

pub fn starts_with_mark(text: Str, mark: Str) -> Bool {
  text.starts_with(mark) and text.get(mark.size) is none | some(' ' | '\t' | '\r' | '\n')
}

// Moves to the start of the next line.
pub fn skip_line(edit input: Scanner) {
  _ = input.eat_until_one_of(line_ends)
  _ = input.eat("\r")
  _ = input.eat("\n")
}

// Reads an unquoted value as far as one of `stops`, or a comment that comes after a blank.
pub fn read_bare(edit input: Scanner, key: Str, stops: AsciiSet, comments: AsciiSet) -> Span {
  from = input.offset()
  var end = from, is_after_blank = true
  while input.peek_byte() is some(byte) and not stops.has(byte) {
    if is_after_blank and comments.has(byte) { break }
    _ = input.next()
    is_after_blank = blanks.has(byte)
    if not is_after_blank { end = input.offset() }
  }

  Span { key, from, end }
}

// Reads from an opening `quote` to its closing one. A backslash escapes only in double quotes.
pub fn read_quoted(edit input: Scanner, key: Str, quote: Str) -> Span {
  start = input.offset()
  _ = input.eat(quote)
  from = input.offset()
  loop {
    end = input.offset()
    if input.eat(quote) { return Span { key, from, end } }
    if quote.starts_with(`"`) { _ = input.eat(`\`) }
    if input.next() is none { fail input.error_at(start, "this quote is never closed") }
  }
}

pub fn opening_quote(input: Scanner) -> Str? {
  match input.peek_byte() {
    some('"') => `"`
    some('\'') => "'"
    else => none
  }
}
