// The formats that have one setting on each line: .env, .properties and .ini.
import scan { Scanner }
import ./quoting { Quoting }
import ./scanning {
  blanks, is_at_line_end, line_ends, no_comments, opening_quote, read_bare, read_quoted, skip_line,
}
import ./spans { Span, joined }

const env_key_ends = ascii_set("=# \t\r\n")
const property_blanks = ascii_set(" \t\u{c}")
const property_key_ends = ascii_set("\\=: \t\u{c}\r\n")
const ini_key_ends = ascii_set("=:\r\n")
const section_ends = ascii_set("]\r\n")
const ini_comments = ascii_set("#;")

pub fn read_env(edit input: Scanner) -> List<Span> {
  var spans = List<Span>()
  while not input.is_at_end() {
    input.skip_while(blanks)
    if input.eat("export ") or input.eat("export\t") { input.skip_while(blanks) }
    key = input.eat_until_one_of(env_key_ends)
    input.skip_while(blanks)
    if input.eat("=") {
      input.skip_while(blanks)
      spans.push(read_env_value(edit input, key))
    }

    skip_line(edit input)
  }

  spans
}

fn read_env_value(edit input: Scanner, key: Str) -> Span {
  quote = opening_quote(input) else return read_bare(edit input, key, line_ends, "#")
  from = input.offset()
  quoted = read_quoted(edit input, key, quote)
  if input.peek_byte() is none | some(' ' | '\t' | '\r' | '\n' | '#' | ';') { return quoted }

  // A shell reads "5"000 as 5000, so what's in the quotes isn't the value.
  Span { ..read_bare(edit input, key, line_ends, "#"), from }
}

pub fn read_properties(edit input: Scanner) -> List<Span> {
  var spans = List<Span>()
  while not input.is_at_end() {
    input.skip_while(property_blanks)
    if not is_at_line_end(input) and input.peek_byte() is not some('#' | '!') {
      key = read_property_key(edit input)
      input.skip_while(property_blanks)
      if input.eat("=") or input.eat(":") { input.skip_while(property_blanks) }
      var span = read_bare(edit input, key, line_ends, no_comments)
      while is_continued(input) {
        skip_line(edit input)
        span.end = read_bare(edit input, key, line_ends, no_comments).end
      }

      spans.push(Span { ..span, quoting: :properties })
    }

    skip_line(edit input)
  }

  spans
}

fn read_property_key(edit input: Scanner) -> Text {
  var key = ""
  loop {
    key.add(input.eat_until_one_of(property_key_ends))
    start = input.offset()
    if not input.eat(`\`) { return Quoting.properties.decode(key) }
    if is_at_line_end(input) {
      skip_line(edit input)
      input.skip_while(property_blanks)
    } else {
      _ = input.next()
      key.add(input.text_since(start))
    }
  }
}

// A line goes on if it ends with an odd number of backslashes.
fn is_continued(input: Scanner) -> Bool {
  var start = input.offset()
  while start > 0 and input.text[start - 1] == '\\' { start -= 1 }
  (input.offset() - start) % 2 == 1 and not input.is_at_end()
}

pub fn read_ini(edit input: Scanner) -> List<Span> {
  var spans = List<Span>(), section = "", key_indent: Size? = none
  while not input.is_at_end() {
    indent = input.eat_while(blanks).size
    if is_at_line_end(input) or input.peek_byte() is some('#' | ';') {
      // A blank line or a comment doesn't end a value.
    } else if key_indent is some(outer) and indent > outer {
      spans[spans.size - 1].end = read_bare(edit input, "", line_ends, ini_comments).end
    } else if input.eat("[") {
      section = input.eat_until_one_of(section_ends).trim()
      key_indent = none
    } else {
      key = joined(section, input.eat_until_one_of(ini_key_ends).trim())
      if input.eat("=") or input.eat(":") {
        input.skip_while(blanks)
        spans.push(Span { ..read_bare(edit input, key, line_ends, ini_comments), section })
        key_indent = indent
      }
    }

    skip_line(edit input)
  }

  spans
}
