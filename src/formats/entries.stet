// What every format's reader produces: where each value is, so that it can be replaced in place.
import scan { Scanner }
import ./layers { Layer, Name }
import ./quoting { Quoting }

// `key` is the value's path, joined with dots. `from..end` is its text, inside any quotes.
// `layers` has what's around a YAML value, innermost first.
pub data Entry {
  key: Text,
  from: Size,
  end: Size,
  quoting: Quoting = :literal,
  layers: List<Layer> = [],
  section: Text = "",         // The section of an .ini file that it's in.
  is_replaced: Bool = false,  // It's under a name that the same mapping has again further on.
}

// What the value stands for, given the text of its file.
pub fn Entry.meaning(self, text: Str) -> Text { @quoting.decode(text[@from..@end]) }

pub fn add_layer(edit entries: [Entry], layer: Layer) {
  for edit entry in entries {
    // Of keys that are directly inside each other, only the outermost can be merged.
    if layer is :key(_) and entry.layers.last() is some(:key(_)) { _ = entry.layers.pop() }
    entry.layers.push(layer)
  }
}

// The names in one mapping so far, and the position of each one's first entry.
pub type Members {
  positions: Map<Text, Size> = Map(),
  names: List<Name> = [],
  first_entries: List<Size> = [],
}

pub fn Members.new() -> Members { Members {} }

// If a name is repeated, most readers drop everything that was under it before.
pub fn Members.add(edit self, take name: Name, first_entry: Size, edit entries: List<Entry>) {
  @first_entries.push(first_entry)
  if @positions.get(name.text) is some(earlier) {
    for edit entry in entries[@first_entries[earlier]..@first_entries[earlier + 1]] {
      entry.is_replaced = true
    }
  }

  @positions[name.text] = @first_entries.size - 1
  @names.push(name)
}

// Call this when a YAML mapping has ended, since a key overrides a merge from either side of it.
pub fn Members.add_layers(self, edit entries: List<Entry>) {
  if @names.is_empty() { return }
  own_keys = Frozen.of(Set.of(@names))
  for at, name in @names {
    end = @first_entries.get(at + 1) else entries.size
    layer: Layer = if name.is_merge() { :merge(own_keys) } else { :key(name) }
    add_layer(edit entries[@first_entries[at]..end], layer)
  }
}

pub const blanks = ascii_set(" \t")
pub const line_ends = ascii_set("\r\n")
pub const no_comments = ascii_set("")

pub fn joined(parent: Str, name: Str) -> Text {
  if parent.is_empty() { name } else { "{parent}.{name}" }
}

pub fn is_at_line_end(input: Scanner) -> Bool { input.peek_byte() is none | some('\r' | '\n') }

pub fn starts_with_mark(text: Str, mark: Str) -> Bool {
  text.starts_with(mark) and text.get(mark.size) is none | some(' ' | '\t' | '\r' | '\n')
}

// Moves to the start of the next line.
pub fn skip_line(edit input: Scanner) {
  _ = input.eat_until_one_of(line_ends)
  _ = input.eat("\r")
  _ = input.eat("\n")
}

// Reads an unquoted value as far as one of `stops`, or a comment that follows a blank.
pub fn read_bare(edit input: Scanner, key: Str, stops: AsciiSet, comments: AsciiSet) -> Entry {
  from = input.offset()
  var end = from, follows_blank = true
  while input.peek_byte() is some(byte) and not stops.has(byte) {
    if follows_blank and comments.has(byte) { break }
    _ = input.next()
    follows_blank = blanks.has(byte)
    if not follows_blank { end = input.offset() }
  }

  Entry { key, from, end }
}

// Reads from an opening `quote` to its closing one. A backslash escapes only in double quotes.
pub fn read_quoted(edit input: Scanner, key: Str, quote: Str) -> Entry {
  start = input.offset()
  _ = input.eat(quote)
  from = input.offset()
  loop {
    end = input.offset()
    if input.eat(quote) { return Entry { key, from, end } }
    if quote.starts_with(`"`) { _ = input.eat(`\`) }
    if input.next() is none { fail input.error_at(start, "this quote is never closed") }
  }
}

pub fn opening_quote(input: Scanner) -> Str? {
  match input.peek_byte() {
    some('"') => `"`
    some('\'') => "'"
    else => none
  }
}
