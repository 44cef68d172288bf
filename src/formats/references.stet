// The settings that take their value from another in the same file. An edit to that one would
// change them too, though none of their bytes would differ. Each format's reader adds those in its
// own notations. Text that only looks like a reference counts as one, since that errs toward
// leaving the file alone.
import ./layers { Carrier, gets_through, unknown_key }
import ./spans { Span }

// What a format's reader finds in a file.
pub data Contents { spans: List<Span>, references: References }

// The spans, and the placeholders in what they stand for.
pub fn Contents.with_placeholders(text: Str, take spans: List<Span>) -> Contents {
  var references = References()
  for span in spans { references.add_placeholders(span.meaning(text), span.key) }
  Contents { spans, references }
}

// `followers` has the first key that refers to each name. `aliases` has every span that refers to
// each YAML anchor.
pub type References {
  followers: Map<Text, Text> = Map(),
  aliases: Map<Text, List<Span>> = Map(),
  ignores_case: Bool = false,
}

pub fn References.new(ignores_case: Bool = false) -> References { References { ignores_case } }

// What comes after each `opener` in the value, as far as `closer`.
pub fn names_between(value: Str, opener: Str, closer: Str) -> List<Text> {
  value.split_text(opener)[1..].map(rest => rest.cut_text(closer).0)
}

// One spelling for all the ways to write a name. `clients[0].t` is the key `clients.0.t`.
fn References.folded(self, name: Str) -> Text {
  dotted = name.trim().replace("[", ".").replace("]", "")
  if @ignores_case { dotted.lower_ascii() } else { dotted }
}

pub fn References.add(edit self, name: Str, follower: Str) {
  if name != follower { _ = @followers.get_or_insert(@folded(name), follower) }
}

// Every format may have `${key}` and `${key:default}`. A colon may also be part of the key.
pub fn References.add_placeholders(edit self, value: Str, follower: Str) {
  for name in names_between(value, "$\{", "}") {
    @add(name, follower)
    @add(name.cut(':').0, follower)
  }
}

pub fn References.add_alias(edit self, anchor: Str, alias: Span) {
  @aliases.get_or_insert(anchor, []).push(alias)
}

// The key of a setting that would change along with this span.
pub fn References.follower_of(self, span: Span) -> Text? {
  @alias_follower_of(span) else @followers.get(@folded(span.key))
}

fn References.alias_follower_of(self, span: Span) -> Text? {
  var around = Set<Carrier>()
  _ = gets_through(span.layers, unknown_key, edit around)

  // The outermost anchor goes first. An alias that's overridden may still pass an anchor on its
  // way, as in `<<: &both [*a, *b]`, so more can turn up.
  var carriers = Set.of(around.keys().reversed()), done = 0
  while done < carriers.size {
    Carrier { anchor, holder } = copy carriers.key_at(done)
    done += 1
    aliases = @aliases.get(anchor) else continue
    for alias in aliases {
      if gets_through(alias.layers, holder, edit carriers) { return alias.key.trim_suffix(".<<") }
    }
  }

  none
}
