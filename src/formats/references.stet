// Finds the settings that take their value from another in the same file. An edit to that one would
// change them too, though none of their bytes would differ. Text that only looks like a reference
// counts as one, since that errs toward leaving the file alone.
import ./entries { Entry, joined }

// `users` has the first key that refers to each name. A YAML anchor's name begins with `*`.
pub type References { users: Map<Text, Text> = Map(), ignores_case: Bool = false }

const alias_ends = ascii_set(",[]\{} \t\r\n")
const variable_bytes = ascii_set_where(byte => byte.is_letter() or byte.is_digit() or byte == '_')

// What follows each `opener` in the value, as far as `closer`.
fn names_between(value: Str, opener: Str, closer: Str) -> List<Text> {
  value.split_text(opener)[1..].map(rest => rest.cut_text(closer).0)
}

fn References.folded(self, name: Str) -> Text {
  if @ignores_case { name.lower_ascii() } else { name }
}

fn References.add(edit self, name: Str, user: Str) { _ = @users.get_or_insert(@folded(name), user) }

// Finds `*anchor`, `${key}` and `${key:default}`.
pub fn References.find(text: Str, entries: [Entry]) -> References {
  var found = References {}
  for Entry { key, from, end, .. } in entries {
    for word in text[from..end].split_in(alias_ends) {
      if word.starts_with("*") { found.add(word, key.trim_suffix(".<<")) }
    }

    for name in names_between(text[from..end], "$\{", "}") { found.add(name.cut(':').0, key) }
  }

  found
}

// Finds `$KEY`, `${KEY}` and forms such as `${KEY:-default}`.
pub fn References.find_in_env(text: Str, entries: [Entry]) -> References {
  var found = References {}
  for Entry { key, from, end, .. } in entries {
    for braced in names_between(text[from..end], "$", "}") {
      name = braced.trim_prefix("\{")
      found.add(name[..name.bytes.skip(0, variable_bytes)], key)
    }
  }

  found
}

// Finds `%(key)s`, `${key}` and `${section:key}`, and what each section inherits from [DEFAULT].
pub fn References.find_in_ini(text: Str, entries: [Entry]) -> References {
  var found = References { ignores_case: true }
  sections: List<Text> = text.lines().filter_map(
    line => (try line.trim_prefix("\u{feff}").trim().strip_prefix("[")).cut(']').0.trim()
  )
  keys = Set.of(entries.map(entry => entry.key.lower_ascii()))
  for Entry { key, from, end, .. } in entries {
    value = text[from..end]
    names = names_between(value, "%(", ")") + names_between(value, "$\{", "}")
    if names.is_empty() and not key.starts_with("DEFAULT.") { continue }
    for section in sections {
      if key.starts_with("{section}.") { found.add_in_section(section, names, key) }
      inherited = joined(section, key.strip_prefix("DEFAULT.") else continue)
      if not keys.has(inherited.lower_ascii()) {
        found.add(key, inherited)
        found.add_in_section(section, names, inherited)
      }
    }
  }

  found
}

fn References.add_in_section(edit self, section: Str, names: [Text], user: Str) {
  for name in names {
    @add(if name.has(':') { name.replace(":", ".") } else { joined(section, name) }, user)
  }
}

// The key of a setting that would change along with this entry.
pub fn References.follower_of(self, entry: Entry) -> Text? {
  for name in entry.anchors.map(anchor => "*{anchor}") + [entry.key] {
    if @users.get(@folded(name)) is some(user) { return copy user }
  }

  none
}
