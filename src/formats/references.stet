// Finds the settings that take their value from another in the same file. An edit to that one would
// change them too, though none of their bytes would differ. Text that only looks like a reference
// counts as one, since that errs toward leaving the file alone.
import ./layers { Carrier, gets_through, unknown_key }
import ./scanning { line_ends }
import ./spans { Span, joined }

// `followers` has the first key that refers to each name. `aliases` has every span that refers to
// each YAML anchor.
pub type References {
  followers: Map<Text, Text> = Map(),
  aliases: Map<Text, List<Span>> = Map(),
  ignores_case: Bool = false,
}

const alias_ends = ascii_set(",[]\{} \t\r\n")
const variable_bytes = ascii_set_where(byte => byte.is_letter() or byte.is_digit() or byte == '_')

// What comes after each `opener` in the value, as far as `closer`.
fn names_between(value: Str, opener: Str, closer: Str) -> List<Text> {
  value.split_text(opener)[1..].map(rest => rest.cut_text(closer).0)
}

// One spelling for all the ways to write a name. `clients[0].t` is the key `clients.0.t`.
fn References.folded(self, name: Str) -> Text {
  dotted = name.trim().replace("[", ".").replace("]", "")
  if @ignores_case { dotted.lower_ascii() } else { dotted }
}

fn References.add(edit self, name: Str, follower: Str) {
  if name != follower { _ = @followers.get_or_insert(@folded(name), follower) }
}

// Every format may have `${key}` and `${key:default}`. A colon may also be part of the key.
fn References.add_placeholders(edit self, value: Str, follower: Str) {
  for name in names_between(value, "$\{", "}") {
    @add(name, follower)
    @add(name.cut(':').0, follower)
  }
}

// Finds placeholders and `*anchor`.
pub fn References.find(text: Str, spans: [Span]) -> References {
  var found = References {}
  for span in spans {
    for word in text[span.from..span.end].split_in(alias_ends) {
      if word.strip_prefix("*") is some(anchor) {
        found.aliases.get_or_insert(anchor, []).push(span)
      }
    }

    found.add_placeholders(span.meaning(text), span.key)
  }

  found
}

// Finds placeholders, `$KEY` and forms such as `${KEY-default}`.
pub fn References.find_in_env(text: Str, spans: [Span]) -> References {
  var found = References {}
  for Span { key, from, end, .. } in spans {
    found.add_placeholders(text[from..end], key)
    for braced in names_between(text[from..end], "$", "}") {
      name = braced.trim_prefix("\{")
      found.add(name[..name.bytes.skip(0, variable_bytes)], key)
    }
  }

  found
}

// Finds placeholders, `%(key)s` and `${section:key}`, and what each section inherits from
// [DEFAULT].
pub fn References.find_in_ini(text: Str, spans: [Span]) -> References {
  var found = References { ignores_case: true }
  sections: List<Text> = text.split_in(line_ends).filter_map(
    line => (try line.trim_prefix("\u{feff}").trim().strip_prefix("[")).cut(']').0.trim()
  )
  keys = Set.of(spans.map(span => span.key.lower_ascii()))
  for Span { key, from, end, section, .. } in spans {
    // Python's reader keeps what follows a ; or a # as part of the value.
    value = text[from..end + (text[end..].find_in(line_ends) else text.size - end)]
    found.add_placeholders(value, key)
    names = names_between(value, "%(", ")") + names_between(value, "$\{", "}")
    found.add_in_section(section, names, key)
    if section != "DEFAULT" { continue }
    for heir in sections {
      inherited = joined(heir, key.trim_prefix("DEFAULT."))
      if not keys.has(inherited.lower_ascii()) {
        found.add(key, inherited)
        found.add_in_section(heir, names, inherited)
      }
    }
  }

  found
}

fn References.add_in_section(edit self, section: Str, names: [Text], follower: Str) {
  for name in names {
    @add(name, follower)  // Some readers also look above the first section.
    @add(if name.has(':') { name.replace(":", ".") } else { joined(section, name) }, follower)
  }
}

// The key of a setting that would change along with this span.
pub fn References.follower_of(self, span: Span) -> Text? {
  @alias_follower_of(span) else @followers.get(@folded(span.key))
}

fn References.alias_follower_of(self, span: Span) -> Text? {
  var around = Set<Carrier>()
  _ = gets_through(span.layers, unknown_key, edit around)

  // The outermost anchor goes first. An alias that's overridden may still pass an anchor on its
  // way, as in `<<: &both [*a, *b]`, so more can turn up.
  var carriers = Set.of(around.keys().reversed()), done = 0
  while done < carriers.size {
    Carrier { anchor, holder } = copy carriers.key_at(done)
    done += 1
    aliases = @aliases.get(anchor) else continue
    for alias in aliases {
      if gets_through(alias.layers, holder, edit carriers) { return alias.key.trim_suffix(".<<") }
    }
  }

  none
}
