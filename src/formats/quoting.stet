// What a text stands for, once its escapes and line breaks are read as its format reads them.
import scan { Scanner }

const quoted_escapes = ascii_set("0abefnrtvN_LPuxU")
const property_escapes = ascii_set("fnrtu")
const whitespace = ascii_set(" \t\u{c}\r\n")

// How a value is written. `escapes` is none where a backslash is an ordinary character.
pub table Quoting | escapes: AsciiSet? | folds_lines: Bool {
  literal         | none               | false
  properties      | property_escapes   | false
  escaped         | quoted_escapes     | false  // A JSON string, or a TOML one in double quotes.
  yaml_bare       | none               | true
  yaml_single     | none               | true
  yaml_double     | quoted_escapes     | true
}

pub fn Quoting.decode(self, text: Str) -> Text {
  // Lines are joined first, since a .properties line may break in the middle of an escape.
  joined = @join_lines(text)
  if @escapes is some(letters) { return unescaped(joined, letters) }
  if self == :yaml_single { joined.replace("''", "'") } else { joined }
}

fn Quoting.join_lines(self, text: Str) -> Text {
  if count_breaks(text) == 0 { return text }
  var input = scan.new(text), joined = ""
  while not input.is_at_end() {
    start = input.offset()
    if @escapes is not none and input.eat(`\`) {
      if @is_at_continuation(input) {
        breaks = count_breaks(input.eat_while(whitespace))
        if @folds_lines { joined.add("\n".repeat(breaks - 1)) }
      } else {
        _ = input.next()
        joined.add(input.text_since(start))
      }
    } else if whitespace.has(input.rest[0]) {
      joined.add(@fold(input.eat_while(whitespace)))
    } else {
      _ = input.next()
      joined.add(input.text_since(start))
    }
  }

  joined
}

// Whether the backslash that was just read ends its line. TOML allows blanks after it.
fn Quoting.is_at_continuation(self, input: Scanner) -> Bool {
  if self == :escaped {
    return count_breaks(input.rest[..input.rest.bytes.skip(0, whitespace)]) > 0
  }

  input.peek_byte() is some('\r' | '\n')
}

// In YAML, a line break stands for a space, and only an empty line for a break.
fn Quoting.fold(self, gap: Str) -> Text {
  breaks = count_breaks(gap)
  if breaks == 0 or not @folds_lines { return gap }
  if breaks == 1 { " " } else { "\n".repeat(breaks - 1) }
}

fn count_breaks(text: Str) -> Int { text.count("\r") + text.count("\n") - text.count("\r\n") }

// After a backslash, any character but one of `letters` stands for itself.
fn unescaped(text: Str, letters: AsciiSet) -> Text {
  var input = scan.new(text), plain = ""
  loop {
    plain.add(input.eat_until('\\'))
    escape = input.rest
    if escape.size < 2 { return plain }
    if letters.has(escape[1]) and read_escape(escape) is some((char, size)) {
      plain.push_char(char)
      _ = input.eat(escape[..size])
    } else {
      _ = input.next()
      plain.push_char(input.next() else panic("a character follows the backslash"))
    }
  }
}

// The character that the escape at the start of the text stands for, and the escape's size.
fn read_escape(text: Str) -> (Char, Size)? {
  match text[1] {
    '0' => ('\u{0}', 2)
    'a' => ('\u{7}', 2)
    'b' => ('\u{8}', 2)
    'e' => ('\u{1b}', 2)
    'f' => ('\u{c}', 2)
    'n' => ('\n', 2)
    'r' => ('\r', 2)
    't' => ('\t', 2)
    'v' => ('\u{b}', 2)
    'N' => ('\u{85}', 2)
    '_' => ('\u{a0}', 2)
    'L' => ('\u{2028}', 2)
    'P' => ('\u{2029}', 2)
    'u' => scan.unicode_escape(text)
    'x' => read_hex_escape(text, 4)
    'U' => read_hex_escape(text, 10)
    else => none
  }
}

fn read_hex_escape(text: Str, size: Size) -> (Char, Size)? {
  code = try (try text.slice(2, size)).parse_digits(16)
  (try Char.of(try u32.of(code)), size)
}
