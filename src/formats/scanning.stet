// The steps through a file's text that the readers share.
import scan { Scanner }
import ./spans { Span }

pub const blanks = ascii_set(" \t")
pub const line_ends = ascii_set("\r\n")
pub const whitespace = ascii_set(" \t\r\n")
pub const no_comments = ascii_set("")

pub fn is_at_line_end(input: Scanner) -> Bool { input.peek_byte() is none | some('\r' | '\n') }

pub fn starts_with_mark(text: Str, mark: Str) -> Bool {
  text.starts_with(mark) and text.get(mark.size) is none | some(' ' | '\t' | '\r' | '\n')
}

// Moves to the start of the next line.
pub fn skip_line(edit input: Scanner) {
  _ = input.eat_until_one_of(line_ends)
  _ = input.eat("\r")
  _ = input.eat("\n")
}

// Reads an unquoted value as far as one of `stops`, or a comment that comes after a blank.
pub fn read_bare(edit input: Scanner, key: Str, stops: AsciiSet, comments: AsciiSet) -> Span {
  from = input.offset()
  var end = from, is_after_blank = true
  while input.peek_byte() is some(byte) and not stops.has(byte) {
    if is_after_blank and comments.has(byte) { break }
    _ = input.next()
    is_after_blank = blanks.has(byte)
    if not is_after_blank { end = input.offset() }
  }

  Span { key, from, end }
}

// Reads from an opening `quote` to its closing one. A backslash escapes only in double quotes.
pub fn read_quoted(edit input: Scanner, key: Str, quote: Str) -> Span {
  start = input.offset()
  _ = input.eat(quote)
  from = input.offset()
  loop {
    end = input.offset()
    if input.eat(quote) { return Span { key, from, end } }
    if quote.starts_with(`"`) { _ = input.eat(`\`) }
    if input.next() is none { fail input.error_at(start, "this quote is never closed") }
  }
}

pub fn opening_quote(input: Scanner) -> Str? {
  match input.peek_byte() {
    some('"') => `"`
    some('\'') => "'"
    else => none
  }
}
