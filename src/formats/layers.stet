// What's around a YAML value, as far as it decides where aliases and merges can take that value.

// A key in a mapping. In YAML `404` and `"404"` are different keys, and only a bare `<<` merges, so
// `tag` has the key's type. It's empty if that's up to the reader.
pub data MappingKey { text: Text, tag: Text = "" }

// Stands for a key that wasn't read, which can't be known to equal any other.
pub const unknown_key = MappingKey { text: "?", tag: "?" }

pub fn MappingKey.is_merge(self) -> Bool { @tag == "!!merge" }

// A value is under an anchor, under a key, or under the `<<` of a mapping with these keys of its
// own.
pub type Layer = anchor(Text) | key(MappingKey) | merge(Frozen<Set<MappingKey>>)

// An anchor that has the value, and the key that holds the value if that anchor is merged.
pub data Carrier { anchor: Text, holder: MappingKey }

// Traces a value outward through the layers, from where `holder` has it, and adds the anchors that
// it passes. Returns false if a mapping overrides it on the way.
pub fn gets_through(layers: [Layer], take holder: MappingKey, edit carriers: Set<Carrier>) -> Bool {
  for layer in layers {
    match layer {
      :anchor(anchor) => carriers.add(Carrier { anchor, holder })
      :key(key) => holder = key
      :merge(own_keys) => if holder != unknown_key and own_keys.has(holder) { return false }
    }
  }

  true
}
