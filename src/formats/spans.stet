// Where each value is in a file's text, so that it can be replaced in place.
import ./layers { Layer, MappingKey }
import ./quoting { Quoting }

// `key` is the value's path, joined with dots. `from..end` is its text, inside any quotes.
// `layers` has what's around a YAML value, innermost first.
pub data Span {
  key: Text,
  from: Size,
  end: Size,
  quoting: Quoting = :literal,
  layers: List<Layer> = [],
  section: Text = "",         // The section of an .ini file that it's in.
  is_replaced: Bool = false,  // It's under a key that the same mapping has again further on.
}

// What the value stands for, given the text of its file.
pub fn Span.meaning(self, text: Str) -> Text { @quoting.decode(text[@from..@end]) }

// The key of what's called `part` inside `parent`.
pub fn joined(parent: Str, part: Str) -> Text {
  if parent.is_empty() { part } else { "{parent}.{part}" }
}

pub fn add_layer(edit spans: [Span], layer: Layer) {
  for edit span in spans {
    // Of keys that are directly inside each other, only the outermost can be merged.
    if layer is :key(_) and span.layers.last() is some(:key(_)) { _ = span.layers.pop() }
    span.layers.push(layer)
  }
}

// The keys in one mapping so far, and the position of each one's first span.
pub type Members {
  positions: Map<Text, Size> = Map(),
  keys: List<MappingKey> = [],
  first_spans: List<Size> = [],
}

pub fn Members.new() -> Members { Members {} }

// If a key is repeated, most readers drop everything that was under it before.
pub fn Members.add(edit self, take key: MappingKey, first_span: Size, edit spans: List<Span>) {
  @first_spans.push(first_span)
  if @positions.get(key.text) is some(earlier) {
    for edit span in spans[@first_spans[earlier]..@first_spans[earlier + 1]] {
      span.is_replaced = true
    }
  }

  @positions[key.text] = @first_spans.size - 1
  @keys.push(key)
}

// Call this when a YAML mapping has ended, since a key overrides a merge from either side of it.
pub fn Members.add_layers(self, edit spans: List<Span>) {
  if @keys.is_empty() { return }
  own_keys = Frozen.of(Set.of(@keys))
  for at, key in @keys {
    end = @first_spans.get(at + 1) else spans.size
    layer: Layer = if key.is_merge() { :merge(own_keys) } else { :key(key) }
    add_layer(edit spans[@first_spans[at]..end], layer)
  }
}
