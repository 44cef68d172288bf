// What every format's reader produces: where each value is, so that it can be replaced in place.
import scan { Scanner }
import ./layers { Layer, Name }

// `key` is the value's path, joined with dots. `from..end` is its text, inside any quotes.
// `layers` has what's around a YAML value, innermost first.
pub data Entry {
  key: Text,
  from: Size,
  end: Size,
  layers: List<Layer> = [],
  section: Text = "",         // The section of an .ini file that it's in.
  is_replaced: Bool = false,  // It's under a name that the same mapping has again further on.
}

pub fn add_layer(edit entries: [Entry], layer: Layer) {
  for edit entry in entries {
    // Of keys that are directly inside each other, only the outermost can be merged.
    if layer is :key(_) and entry.layers.last() is some(:key(_)) { _ = entry.layers.pop() }
    entry.layers.push(layer)
  }
}

// The names in one mapping so far, and the position of each one's first entry.
pub type Members {
  positions: Map<Text, Size> = Map(),
  names: List<Name> = [],
  first_entries: List<Size> = [],
}

pub fn Members.new() -> Members { Members {} }

// If a name is repeated, most readers drop everything that was under it before.
pub fn Members.add(edit self, take name: Name, first_entry: Size, edit entries: List<Entry>) {
  @first_entries.push(first_entry)
  if @positions.get(name.text) is some(earlier) {
    for edit entry in entries[@first_entries[earlier]..@first_entries[earlier + 1]] {
      entry.is_replaced = true
    }
  }

  @positions[name.text] = @first_entries.size - 1
  @names.push(name)
}

// Call this when a YAML mapping has ended, since a key overrides a merge from either side of it.
pub fn Members.add_layers(self, edit entries: List<Entry>) {
  if @names.is_empty() { return }
  own_keys = Frozen.of(Set.of(@names))
  for at, name in @names {
    end = @first_entries.get(at + 1) else entries.size
    layer: Layer = if name.is_merge() { :merge(own_keys) } else { :key(name) }
    add_layer(edit entries[@first_entries[at]..end], layer)
  }
}

pub const blanks = ascii_set(" \t")
pub const line_ends = ascii_set("\r\n")
pub const no_comments = ascii_set("")
const quoted_escapes = ascii_set("bfnrtuxU")

pub fn joined(parent: Str, name: Str) -> Text {
  if parent.is_empty() { name } else { "{parent}.{name}" }
}

pub fn is_at_line_end(input: Scanner) -> Bool { input.peek_byte() is none | some('\r' | '\n') }

pub fn starts_with_mark(text: Str, mark: Str) -> Bool {
  text.starts_with(mark) and text.get(mark.size) is none | some(' ' | '\t' | '\r' | '\n')
}

// Moves to the start of the next line.
pub fn skip_line(edit input: Scanner) {
  _ = input.eat_until_one_of(line_ends)
  _ = input.eat("\r")
  _ = input.eat("\n")
}

// Reads an unquoted value as far as one of `stops`, or a comment that follows a blank.
pub fn read_bare(edit input: Scanner, key: Str, stops: AsciiSet, comments: AsciiSet) -> Entry {
  from = input.offset()
  var end = from, follows_blank = true
  while input.peek_byte() is some(byte) and not stops.has(byte) {
    if follows_blank and comments.has(byte) { break }
    _ = input.next()
    follows_blank = blanks.has(byte)
    if not follows_blank { end = input.offset() }
  }

  Entry { key, from, end }
}

// Reads from an opening `quote` to its closing one. A backslash escapes only in double quotes.
pub fn read_quoted(edit input: Scanner, key: Str, quote: Str) -> Entry {
  start = input.offset()
  _ = input.eat(quote)
  from = input.offset()
  loop {
    end = input.offset()
    if input.eat(quote) { return Entry { key, from, end } }
    if quote.starts_with(`"`) { _ = input.eat(`\`) }
    if input.next() is none { fail input.error_at(start, "this quote is never closed") }
  }
}

// Reads a key that's in quotes, and returns the name that it stands for.
pub fn read_quoted_name(edit input: Scanner, quote: Str) -> Text {
  var name = ""
  loop {
    Entry { from, end, .. } = read_quoted(edit input, "", quote)
    name.add(input.text[from..end])
    if quote == `"` { return unescaped(name, quoted_escapes) }

    // In YAML, '' stands for one quote.
    if not input.rest.starts_with(quote) { return name }
    name.add(quote)
  }
}

// After a backslash, any character but one of `letters` stands for itself.
pub fn unescaped(text: Str, letters: AsciiSet) -> Text {
  var input = scan.new(text), plain = ""
  loop {
    plain.add(input.eat_until('\\'))
    escape = input.rest
    if escape.size < 2 { return plain }
    if letters.has(escape[1]) and read_escape(escape) is some((char, size)) {
      plain.push_char(char)
      _ = input.eat(escape[..size])
    } else {
      _ = input.next()
      plain.push_char(input.next() else panic("a character follows the backslash"))
    }
  }
}

// The character that the escape at the start of the text stands for, and the escape's size.
fn read_escape(text: Str) -> (Char, Size)? {
  match text[1] {
    'b' => ('\u{8}', 2)
    'f' => ('\u{c}', 2)
    'n' => ('\n', 2)
    'r' => ('\r', 2)
    't' => ('\t', 2)
    'u' => scan.unicode_escape(text)
    'x' => read_hex_escape(text, 4)
    'U' => read_hex_escape(text, 10)
    else => none
  }
}

fn read_hex_escape(text: Str, size: Size) -> (Char, Size)? {
  code = try (try text.slice(2, size)).parse_digits(16)
  (try Char.of(try u32.of(code)), size)
}

pub fn opening_quote(input: Scanner) -> Str? {
  match input.peek_byte() {
    some('"') => `"`
    some('\'') => "'"
    else => none
  }
}
