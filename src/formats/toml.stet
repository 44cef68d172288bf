import scan { Scanner }
import ./bracketed { read_key, read_member }
import ./dialects { skip_filler }
import ./references { Contents }
import ./spans { Span, joined }

pub fn read_toml(edit input: Scanner) -> Contents {
  var spans = List<Span>(), section = "", last_items = Map<Text, Size>()
  loop {
    skip_filler(edit input, :toml)
    if input.is_at_end() { return Contents.with_placeholders(input.text, spans) }
    if input.eat("[") {
      section = read_header(edit input, edit last_items)
    } else {
      _ = read_member(edit input, :toml, section, edit spans)
    }
  }
}

// Reads the rest of a `[table]` or `[[list]]` line, and returns its path. `last_items` has the
// number of each list's latest item, which is the one that a path through that list means.
fn read_header(edit input: Scanner, edit last_items: Map<Text, Size>) -> Text {
  adds_item = input.eat("[")
  name = read_key(edit input, :toml)
  closer = if adds_item { "]]" } else { "]" }
  if not input.eat(closer) { fail input.error("expected '{closer}'") }

  parts = name.split('.').list()
  var path = ""
  for at, part in parts {
    path = joined(path, part)
    if adds_item and at == parts.size - 1 {
      last_items[path] = if last_items.get(path) is some(last) { last + 1 } else { 0 }
    }

    if last_items.get(path) is some(last) { path = joined(path, "{last}") }
  }

  path
}
