// Java's .properties files.
import scan { Scanner }
import ./quoting { Quoting }
import ./references { Contents }
import ./scanning { is_at_line_end, line_ends, no_comments, read_bare, skip_line }
import ./spans { Span }

const property_blanks = ascii_set(" \t\u{c}")
const property_key_ends = ascii_set("\\=: \t\u{c}\r\n")

pub fn read_properties(edit input: Scanner) -> Contents {
  var spans = List<Span>()
  while not input.is_at_end() {
    input.skip_while(property_blanks)
    if not is_at_line_end(input) and input.peek_byte() is not some('#' | '!') {
      key = read_property_key(edit input)
      input.skip_while(property_blanks)
      if input.eat("=") or input.eat(":") { input.skip_while(property_blanks) }
      var span = read_bare(edit input, key, line_ends, no_comments)
      while is_continued(input) {
        skip_line(edit input)
        span.end = read_bare(edit input, key, line_ends, no_comments).end
      }

      spans.push(Span { ..span, quoting: :properties })
    }

    skip_line(edit input)
  }

  Contents.with_placeholders(input.text, spans)
}

fn read_property_key(edit input: Scanner) -> Text {
  var key = ""
  loop {
    key.add(input.eat_until_one_of(property_key_ends))
    start = input.offset()
    if not input.eat(`\`) { return Quoting.properties.decode(key) }
    if is_at_line_end(input) {
      skip_line(edit input)
      input.skip_while(property_blanks)
    } else {
      _ = input.next()
      key.add(input.text_since(start))
    }
  }
}

// A line goes on if it ends with an odd number of backslashes.
fn is_continued(input: Scanner) -> Bool {
  var start = input.offset()
  while start > 0 and input.text[start - 1] == '\\' { start -= 1 }
  (input.offset() - start) % 2 == 1 and not input.is_at_end()
}
