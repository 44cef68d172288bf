// A .env file has one setting on each line.
import scan { Scanner }
import ./references { Contents, References, names_between }
import ./scanning { blanks, line_ends, opening_quote, read_bare, read_quoted, skip_line }
import ./spans { Span }

const key_ends = ascii_set("=# \t\r\n")
const variable_bytes = ascii_set_where(byte => byte.is_letter() or byte.is_digit() or byte == '_')

pub fn read_env(edit input: Scanner) -> Contents {
  var spans = List<Span>()
  while not input.is_at_end() {
    input.skip_while(blanks)
    if input.eat("export ") or input.eat("export\t") { input.skip_while(blanks) }
    key = input.eat_until_one_of(key_ends)
    input.skip_while(blanks)
    if input.eat("=") {
      input.skip_while(blanks)
      spans.push(read_value(edit input, key))
    }

    skip_line(edit input)
  }

  Contents { references: references_in(input.text, spans), spans }
}

fn read_value(edit input: Scanner, key: Str) -> Span {
  quote = opening_quote(input) else return read_bare(edit input, key, line_ends, "#")
  from = input.offset()
  quoted = read_quoted(edit input, key, quote)
  if input.peek_byte() is none | some(' ' | '\t' | '\r' | '\n' | '#' | ';') { return quoted }

  // A shell reads "5"000 as 5000, so what's in the quotes isn't the value.
  Span { ..read_bare(edit input, key, line_ends, "#"), from }
}

// Finds placeholders, `$KEY` and forms such as `${KEY-default}`.
fn references_in(text: Str, spans: [Span]) -> References {
  var found = References()
  for Span { key, from, end, .. } in spans {
    found.add_placeholders(text[from..end], key)
    for braced in names_between(text[from..end], "$", "}") {
      name = braced.trim_prefix("\{")
      found.add(name[..name.bytes.skip(0, variable_bytes)], key)
    }
  }

  found
}
