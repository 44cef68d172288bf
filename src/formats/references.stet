// Finds the settings that take their value from another in the same file. An edit to that one would
// change them too, though none of their bytes would differ. Text that only looks like a reference
// counts as one, since that errs toward leaving the file alone.
import ./entries { Entry }

// The first key whose value uses each YAML alias.
pub type References { aliases: Map<Text, Text> }

const alias_ends = ascii_set(",[]\{} \t\r\n")

pub fn References.find(text: Str, entries: [Entry]) -> References {
  var aliases = Map<Text, Text>()
  for entry in entries {
    for word in text[entry.from..entry.end].split_in(alias_ends) {
      if word.strip_prefix("*") is some(anchor) { _ = aliases.get_or_insert(anchor, entry.key) }
    }
  }

  References { aliases }
}

// The key of a setting that would change along with this entry.
pub fn References.follower_of(self, entry: Entry) -> Text? {
  for anchor in entry.anchors {
    if @aliases.get(anchor) is some(key) { return copy key.trim_suffix(".<<") }
  }

  none
}
