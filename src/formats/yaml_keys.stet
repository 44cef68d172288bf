// YAML's keys, and the anchors and tags that may come before a key or a value.
import scan { Scanner }
import ./dialects { read_quoted_key, skip_filler }
import ./layers { MappingKey }
import ./scanning { blanks, line_ends, opening_quote, starts_with_mark, whitespace }

const item_ends = ascii_set(",]}\r\n")
const anchor_ends = ascii_set(",]} \t\r\n")
pub const word_ends = ascii_set(",[]\{} \t\r\n")

// Text without quotes stops at one of `text_ends`. A key also stops at a colon that has one of
// `after_colon` next, so any other colon is part of it, as in `http://host`.
pub table Layout | text_ends: AsciiSet | after_colon: AsciiSet {
  indented       | line_ends           | whitespace
  bracketed      | item_ends           | word_ends
}

// Reads past any `&anchor` and `!tag`, and returns the anchors. Inside brackets, they may be spread
// over several lines.
pub fn read_anchors(edit input: Scanner, layout: Layout) -> List<Text> {
  var anchors = List<Text>()
  while input.peek_byte() is some('&' | '!') {
    word = input.eat_until_one_of(anchor_ends)
    if word.strip_prefix("&") is some(anchor) { anchors.push(anchor) }
    match layout {
      :indented => input.skip_while(blanks)
      :bracketed => skip_filler(edit input, :yaml)
    }
  }

  anchors
}

// Whether a list or a mapping in brackets is next, after any anchors.
pub fn is_at_brackets(input: Scanner, layout: Layout) -> Bool {
  var ahead = copy input
  _ = read_anchors(edit ahead, layout)
  ahead.peek_byte() is some('{' | '[')
}

// Reads as much as could be a key. The caller has to see whether a colon comes next.
pub fn read_yaml_key(edit input: Scanner, layout: Layout) -> MappingKey {
  if layout == :bracketed and starts_with_mark(input.rest, "?") {
    _ = input.eat("?")
    skip_filler(edit input, :yaml)
  }

  start = input.offset()
  _ = read_anchors(edit input, layout)
  tag = input.text_since(start).words().first_where(word => word.starts_with("!"))
  if opening_quote(input) is some(quote) {
    return MappingKey { tag: tag else "!!str", text: read_quoted_key(edit input, :yaml, quote) }
  }

  text = read_bare_key(edit input, layout)
  MappingKey { tag: tag else implied_tag(text), text }
}

fn read_bare_key(edit input: Scanner, layout: Layout) -> Text {
  from = input.offset()
  var end = from
  loop {
    is_done = match input.rest.bytes {
      [] | [':'] => true
      [':', next, ..] => layout.after_colon.has(next)
      ['#', ..] => end < input.offset()
      [byte, ..] => layout.text_ends.has(byte)
    }

    if is_done { return input.text[from..end] }
    _ = input.next()
    end = input.offset()
    input.skip_while(blanks)
  }
}

// The tag of a key that's written with neither a tag nor quotes.
fn implied_tag(bare: Str) -> Text {
  if bare == "<<" { "!!merge" } else if may_have_type(bare) { "" } else { "!!str" }
}

const typed_words: List<Text> = ["null", "true", "false", "yes", "no", "y", "n", "on", "off"]

fn may_have_type(bare: Str) -> Bool {
  bare.get(0) is none | some('0'..='9' | '+' | '-' | '.' | '~')
    or typed_words.any(word => bare.equals_no_case_ascii(word))
}
