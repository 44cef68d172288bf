// How JSON, YAML and TOML each write their comments and their strings.
import scan { Scanner }
import ./quoting { Quoting }
import ./scanning { read_quoted, skip_line, whitespace }
import ./spans { Span }

pub table Dialect | separator: Str | comment: Str | single_quotes: Quoting
    | double_quotes: Quoting {
  json | ":" | "//" | :escaped     | :escaped
  yaml | ":" | "#"  | :yaml_single | :yaml_double
  toml | "=" | "#"  | :literal     | :escaped
}

fn Dialect.quoting(self, quote: Str) -> Quoting {
  if quote == "'" { @single_quotes } else { @double_quotes }
}

// Skips whitespace and comments, across lines.
pub fn skip_filler(edit input: Scanner, dialect: Dialect) {
  loop {
    input.skip_while(whitespace)
    if input.eat(dialect.comment) {
      skip_line(edit input)
    } else if dialect == :json and input.eat("/*") {
      _ = input.eat_until_text("*/")
      if not input.eat("*/") { fail input.error("a comment is never closed") }
    } else {
      return
    }
  }
}

pub fn read_string(edit input: Scanner, dialect: Dialect, key: Str, quote: Str) -> Span {
  is_triple = dialect == :toml and input.rest.starts_with(quote.repeat(3))
  var span = read_quoted(edit input, key, quote.repeat(if is_triple { 3 } else { 1 }))

  // In TOML the text itself may end with quotes, and in YAML '' stands for one.
  while is_triple and input.eat(quote) { span.end += 1 }
  while dialect == :yaml and input.rest.starts_with("'") {
    span.end = read_quoted(edit input, key, "'").end
  }

  Span { ..span, quoting: dialect.quoting(quote) }
}

// Reads a key that's in quotes, and returns the text that it stands for.
pub fn read_quoted_key(edit input: Scanner, dialect: Dialect, quote: Str) -> Text {
  read_string(edit input, dialect, "", quote).meaning(input.text)
}
