import random

// In a sample, § stands for the value that `key` names. Every other 500 is a decoy.
fn expect_found(format: Format, key: Str, sample: Str) {
  for text in [copy sample, "\u{feff}" + sample.replace("\n", "\r\n") + "\r\n"] {
    file = SettingsFile.parse(text.replace("§", "500"), format)
    expect file.value(key) == "500"
    expect file.edited([Edit { key, value: "1234" }]) == text.replace("§", "1234")
  }
}

fn value_in(format: Format, key: Str, text: Str) -> Text {
  SettingsFile.parse(text, format).value(key)
}

test "a file's name gives its format" {
  expect format_of(each(".env", "a.b/prod.env", "stock/.env.local")) == :env
  expect format_of("app.properties") == :properties
  expect format_of(each("env", "a.ini/notes", "app.xml")) is none
}

test ".env files" {
  expect_found(:env, "T", "# T=500\nTT=500\nexport T=§ # was 500")
  expect_found(:env, "T", "NOTE=\"café \\\"\nT=500\n\"\nT = '§'")
  expect value_in(:env, "T", "T=\"500") fails scan.ParseError { line: 1, .. }
}

test ".properties files" {
  expect_found(:properties, "a.t", "! a.t=500\nnote=one \\\n  a.t=500\npath=c:\\\\\na.t : §  ")
  expect_found(:properties, "a.t", "# no continuation \\\na.t §")
  expect value_in(:properties, "t", "t=5\\\n00") == "5\\\n00"
}

test ".ini files" {
  expect_found(:ini, "b.t", "t=500\n[a]\nt=500\n[b]\nnote = x\n\n  t = 500\n; t=500\nt = § ; 500")
  expect_found(:ini, "b.t", "[b]\n  s: 500\n  t: §")
}

test "JSON files" {
  expect_found(:json, "a.t", `{"t":500,"note":"\"t\":500\\","a":{"x":[],"y":{},"t":§}}`)
  expect_found(:json, "a.b.1.t", `{ "a.b": [{"t": 500}, /* {"t": 500}, */ {"t": "§",}] } // end`)
  expect value_in(:json, "t", `{"t": 1, "t": 2}`) fails KeyProblem.repeated
  expect value_in(:json, "t", each(`{"t": 1`, `{"t": 1}}`, `{"t": }`, "")) fails scan.ParseError {
    ..,
  }

  expect value_in(:json, "t", "[".repeat(100_000)) fails TooDeep {}
}

test "TOML files" {
  expect_found(:toml, "a.b.t", "t = 500\n[a]\nt = 500\n[ a.\"b\" ] # t = 500\nt = §# 500")
  expect_found(:toml, "a.b.t", "[a]\nlist = [\n  1, # ]\n  'c:\\',\n]\nb = \{ s = 500, t = '§' }")
  expect_found(:toml, "t", "note = \"\"\"\nt = 500 \"\"\"\"\nraw = '''\n[a]\n'''\nt = §")
  expect_found(:toml, "a.1.b.t", "[[a]]\n[a.b]\nt = 500\n[[a]]\n[a.b]\nt = §")
  expect value_in(:toml, "t", "[a\nt = 1") fails scan.ParseError { line: 1, .. }
}

test "YAML mappings and lists" {
  expect_found(
    :yaml,
    "a.t",
    "%YAML 1.2\n---\nt: 500\na: # t: 500\n  b:\n    t: 500\n\n  t: § # 500\n    # more",
  )
  expect_found(:yaml, "a.1.t", "a:\n- t: 500\n- u: http://x#y\n  't': \"§\"\nt: 500")
  expect_found(:yaml, "a.0.1.b.c", "a:\n  - - 500\n    -\n      b.c : §")
  expect_found(:yaml, "a.t", "a: &base\n  t:\n    §\nb:\n  <<: *base")
  expect_found(
    :yaml,
    "a.t",
    "a: !!map \{u: http://x/#y, b: &b \{t: 500}, empty: , alone,\n  t: §}\nt: 500",
  )
  expect_found(:yaml, "t", "a: [x: 500, 'it''s', \"]\"]\n---\nt: §")
  expect_found(:yaml, "t", "--- \{a: some\n  more words # 500\n  , t: §\n}")
}

test "YAML text that looks like a setting isn't one" {
  expect_found(:yaml, "a.t", "a:\n  note: |\n    t: 500\n\n    \"\n  t: §")
  expect_found(:yaml, "t", "note: 'it''s\n  t: 500'\nt: §")
  expect value_in(:yaml, "note.t", "note: >-\n  t: 500") fails KeyProblem.missing
  expect value_in(:yaml, "t", "t: 5\n  00") == "5\n  00"
}

test "a YAML value that's anchored or in two documents can't pass for a plain one" {
  expect value_in(:yaml, "t", "t: &shared 500") == "&shared 500"
  expect value_in(:yaml, "t", "t: &shared '500'") == "&shared '500"
  expect value_in(:yaml, "a.t", "a: \{t: &shared 500}") == "&shared 500"
  expect value_in(:yaml, "t", "t: 1\n---\nt: 2") fails KeyProblem.repeated
}

test "a part of one value isn't taken for another" {
  expect_found(:yaml, "u", "\{a: &d # note\n  !!map\n  \{t: 500, u: 500}, u: §}")
  expect value_in(:yaml, "a.1", "a: [x: [1, 2], 3]") == "3"
  expect_found(:yaml, "t", "image: \{\{ name }}-500\nt: §")
  expect value_in(:env, "T", `T="5"000 # note`) == `"5"000`
}

test "a YAML pair is read as a pair, wherever it is and whatever its key" {
  expect_found(:yaml, "a.t", "b: [x:#y]\n:c: 1\na: \{x:#y: 1, t: §}")
  expect_found(:yaml, "a.1", `a: [x: "p, 500, q", §]`)
  expect_found(:yaml, "a.1", "a: [x: [1, 500, 2]\n  , §]")
  expect_found(:yaml, "t", "a: [\"x\": 1, y: \{z: 1}]\nt: §\n? long\n: 1")
  expect value_in(
    :yaml,
    "a.t",
    each(`a: {http://x: "p, t: 500, q"}`, `a: {t:500}`),
  ) fails KeyProblem.missing
}

test "a key is the same key however it's spelled" {
  expect_found(:yaml, "a.t", "a:\n  t: §\n'it''s':\n  t: 500")
  expect_found(:json, "/café.t", `{"\/caf\u00e9": {"t": §}}`)
  expect_found(:properties, "pay:80 t", `pay\:80\ t=§`)
  expect value_in(:env, "T", "T=500\nexport\tT=900") fails KeyProblem.repeated
  expect value_in(:json, "a/b", `{"a/b": 500, "a\/b": 900}`) fails KeyProblem.repeated
}

const key_chars = "tu /:=#'\"\\\t\né😀"

// One of the ways in which the format can write this character in a key, in double quotes if it
// has them.
fn spell(char: Char, format: Format, way: u8) -> Text {
  code = Int(char)
  var ways: List<Text> = if code < 0x10000 {
    ["\\u{code.hex(4)}"]
  } else if format is :yaml | :toml {
    ["\\U{code.hex(8)}"]
  } else {
    ["\\u{(0xd7c0 + code / 1024).hex(4)}\\u{(0xdc00 + code % 1024).hex(4)}"]
  }

  ways.push(match char {
    '\t' => `\t`
    '\n' => `\n`
    '"' | '\\' => "\\{char}"
    ' ' | ':' | '=' | '#' if format == :properties => "\\{char}"
    else => "{char}"
  })

  if char == '/' and format != :toml { ways.push(`\/`) }
  if format == :yaml and code < 0x100 { ways.push("\\x{code.hex(2)}") }
  if format == :properties { ways.push("\\\n  {ways[1]}") }
  ways[Int(way) % ways.size]
}

test "every spelling of a key is found, and two of them are a repeat" (picks: List<[u8; 3]>) {
  chars = key_chars.char_list()
  drawn = picks.map(pick => (chars[Int(pick[0]) % chars.size], pick))
  key = "k" + drawn.map(((char, _)) => "{char}").join("")
  samples: List<(Format, Text)> = [
    (:json, `{"ONE": §, "TWO": 500}`),
    (:yaml, `{"ONE": §, "TWO": 500}`),
    (:yaml, "\"ONE\": §\n\"TWO\": 500"),
    (:toml, "\"ONE\" = §\n\"TWO\" = 500"),
    (:properties, "ONE = §\n\u{c}TWO\u{c}500"),
  ]
  for (format, sample) in samples {
    spellings =
      [1, 2].map(at => "k" + drawn.map(((char, pick)) => spell(char, format, pick[at])).join(""))
    once = sample.replace("ONE", spellings[0])
    expect_found(format, key, once)
    expect value_in(format, key, once.replace("TWO", spellings[1])) fails KeyProblem.repeated
  }

  if not key.has('\n') {
    quoted = "'{key.replace("'", "''")}'"
    for sample in ["{quoted}: §", "\{{quoted}: §}"] { expect_found(:yaml, key, sample) }
    if not key.has('\'') { expect_found(:toml, key, "{quoted} = §") }
  }
}

fn follower_in(format: Format, key: Str, text: Str) -> Text? {
  file = SettingsFile.parse(text, format)
  expect file.value(key) == "5"
  file.follower_of(key)
}

test "an alias follows every value under its anchor" {
  (key, anchored) = each(
    ("a", "a: &d\n  5"),
    ("a.t", "a: &d\n  t: 5"),
    ("a.t", "a: !!map &d # note\n  s: 1\n  t: '5'"),
    ("a.t", "a:\n  &d\n  t: 5"),
    ("a.0.t", "a: &d\n- t: 5"),
    ("a.0.t", "a:\n  - &d\n    t: 5"),
    ("a.x.t", "a: &d\n  x: &unused \{t: 5}"),
    ("a.x.0", "a: \{x: &d [5]}"),
  )
  (follower, alias) = each(
    ("b", "b: *d"),
    ("b", "b:\n  <<: *d # note"),
    ("b", "b: \{<<: *d}"),
    ("b.<<.1", "b:\n  <<: [*c, *d]"),
    ("b.0", "b:\n- *d"),
    ("b.0.x", "b: [x: *d]"),
  )
  expect follower_in(:yaml, key, "{anchored}\n{alias}") == follower
}

test "an alias follows nothing outside its anchor" {
  text = each(
    "a: &d\n  t: 5\n# b: *d\nc: &dd 1\ne: *dd",
    "z: &d\n  t: 1\na:\n  <<: *d\n  t: 5",
    "a:\n  x: &d\n    t: 1\n  t: 5\nb: *d",
    "a: \{t: 5, x: &d \{t: 1}}\nb: *d",
  )
  expect follower_in(:yaml, "a.t", text) is none
}

// In each of these, the key `t` of the mapping `&d` holds the value.
const merged_values: List<(Text, Text)> = [
  ("a.t", "a: &d\n  t: 5"),
  ("a.t", "a: &d \{'t': 5}"),
  ("a.t.u", "a: &d\n  t:\n    u: 5"),
  ("a.t.0.u", "a: &d\n  t: [u: 5]"),
  ("a.x.t", "a: &unused\n  x: &d\n    t: 5"),
  ("a.0.t", "a: &d\n- t: 5"),
  ("a.<<.t", "a: &d\n  <<:\n    t: 5"),
]

test "a mapping doesn't follow a merged key that it sets itself" {
  merging = each(
    "b:\n  <<: *d\n  t: 9",
    "b:\n  t: 9\n  <<: *d # note\nc: 1",
    "b: \{<<: *d, t}",
    "b:\n  <<: *d\n  t:\n---\nc: 1",
    "b:\n  <<: *d\n  \"\\x74\": \{}",
    "b:\n  !!merge <<: *d\n  t:\n    other: 1",
    "b:\n- <<: [*c, *d]\n  t: 9",
    "b:\n  <<:\n  - *d\n  t: 9",
    "b: &e \{<<: *d, t: 9}\nc: *e",
    "b: \{<<: &e [*d], t: 9}\nc: \{<<: *e, t: 9}",
    "b: \{<<: \{x: *d}, x: 9}",
    "<<: *d\nt: 9",
  )
  for (key, anchored) in merged_values {
    expect follower_in(:yaml, key, "{anchored}\n{merging}") is none
  }
}

test "an override hides no other alias that reaches the value" {
  (follower, merging) = each(
    ("c", "b: \{<<: *d, t: 9}\nc: \{<<: *d}"),
    ("b.t", "b: \{<<: *d, t: *d}"),
    ("b", "b:\n  <<: *d\n  u: 9\n  t.u: 9\n  T: 9\n  0: 9\n  x:\n    t: 9\nt: 9"),
    ("b", "b:\n  t: 9\nb:\n  <<: *d"),
    ("b", "b:\n  <<: *d\n---\nb:\n  t: 9"),
    ("b", "b:\n  <<: *d\nb.t: 9"),
    ("b", "b:\n  '<<': *d\n  t: 9"),
    ("b", "b: \{!!str <<: *d, t: 9}"),
    ("b", "b.<<: *d\nb:\n  t: 9"),
    ("b", "b:\n  t: 9\n  <<: *d\n  [x]: *d"),
    ("b.0", "b: [<<: *d, t: 9]"),
    ("b.0", "b:\n- <<: *d\n- t: 9"),
    ("b.<<.x", "b: \{<<: \{x: *d}, t: 9}"),
    ("c", "b: \{<<: &e [*d], t: 9}\nc: *e"),
    ("c", "b:\n  <<: &e\n    <<: [*d, *e]\n  t: 9\nc: *e"),
  )
  for (key, anchored) in merged_values {
    expect follower_in(:yaml, key, "{anchored}\n{merging}") == follower
  }
}

test "a key that only looks like the merged one doesn't override it" {
  (key, merged, own) = each(
    ("a.404", "404: 5", "'404': 9"),
    ("a.on", "'on': 5", "on: 9"),
    ("a.t.u", "t.u: 5", "t: \{u: 9}"),
    ("a.?.t", "? x\n  : \{t: 5}", "? y\n  : 9"),
  )
  expect follower_in(:yaml, key, "a: &d\n  {merged}\nb:\n  <<: *d\n  {own}") == "b"
}

test "a placeholder follows the key that it names" {
  expect follower_in(:env, "T", "T=5\nU=" + each("$T", `${T}0`, `"${V:-$T}"`, `${T-1}`)) == "U"
  expect follower_in(:env, "T", "T=5\nU=" + each("$TT", `${T_2}`, "T", "1 # $T")) is none
  expect follower_in(:properties, "a.t", "a.t=5\nu=" + each(`${a.t}`, `${v:${a.t:1}}`)) == "u"
  expect follower_in(:yaml, "a.t", "a:\n  t: 5\nu: $\{a.t}") == "u"
  expect follower_in(:yaml, "a.t", "a:\n  t: 5\nu: $\{a.t-2} $\{t}") is none
  expect follower_in(:ini, "a.t", "[a]\nt=5\nu=" + each("%(T)s", `${t}`)) == "a.u"
  expect follower_in(:ini, "a.t", "[a]\nt=5\n[b]\nu=$\{a:t}") == "b.u"
  expect follower_in(:ini, "a.t", "[a]\nt=5\n[b]\nt=1\nu=%(t)s") is none
}

test "a placeholder is seen outside a section, with a dotted key, and in a list's notation" {
  expect follower_in(:ini, "t", "t=5\nu=$\{t}") == "u"
  expect follower_in(:ini, "t", "t=5\n[b]\nu=%(t)s") == "b.u"
  expect follower_in(:ini, "a.t", "[a]\nt=5\ndsn=host=db ;timeout=%(t)s") == "a.dsn"
  expect follower_in(:ini, "a.t", "[a]\nt=5 ; use it as %(t)s") is none
  expect follower_in(:env, "a.t", "a.t=5\nU=$\{a.t}") == "U"
  expect follower_in(:yaml, "a.0.t", "a:\n- t: 5\nu: $\{a[0].t}") == "u"
  expect follower_in(:yaml, "t", "t: 5\nu: |\n  x\n# $\{t}\nv: x\n  # $\{t}") is none
}

test "a placeholder with the map's own key follows it, in every format and anywhere in a value" {
  // NAME is set to 5, under the given prefix, and § is inside the follower's value.
  (format, prefix, follower, sample) = each(
    (Format.env, "", "U", "NAME=5\nU=§"),
    (Format.env, "", "U", "export NAME=5\nU=\"x\n # §\""),
    (Format.properties, "", "u", "u=x \\\n # §\nNAME=5"),
    (Format.ini, "", "u", "NAME=5\nu=§"),
    (Format.ini, "", "b.u", "NAME=5\n[b]\nu=x\n  y # §"),
    (Format.ini, "a.", "u", "u=§\n[a]\nNAME=5"),
    (Format.ini, "a.", "a.u", "[a]\nNAME=5\nu=x ; §"),
    (Format.ini, "a.", "b.u", "[b]\nu=§\n[a]\nNAME=5"),
    (Format.json, "a.0.", "u.0", `{"a": [{"NAME": 5}], "u": ["x // §"]}`),
    (Format.toml, "a.", "a.u", "[a]\n'NAME' = 5\nu = '''\n# §'''"),
    (Format.yaml, "a.", "u", "a:\n  NAME: 5\nu: x\n  §"),
    (Format.yaml, "", "u.0", "NAME: 5\nu: ['x # §']"),
    (Format.yaml, "", "u", "NAME: 5\nu: |\n  x # §"),
    (Format.yaml, "", "u", "u: !!str >-\n  x\n\n  # §\nNAME: 5"),
  )
  name = each("t", "T_2", "read-timeout", "pay.t", "pay[0].t", "délai")
  for placeholder in [`${KEY}`, `${KEY:-1}`, `x${v:${KEY}}0`, `${ KEY }`] {
    text = sample.replace("NAME", name).replace("§", placeholder.replace("KEY", prefix + name))
    expect follower_in(format, prefix + name, text) == follower
  }
}

// Text that may have escapes: its format, a file with KEY and TEXT in it, and how a line goes on.
const escaped_samples: List<(Format, Text, Text)> = [
  (:properties, "KEY=5\nu=TEXT", "\\\n \u{c}"),
  (:properties, "u : TEXT\r\nKEY=5", "\\\r\n"),
  (:json, `{"KEY": 5, "u": "TEXT"}`, ""),
  (:toml, "\"KEY\" = 5\nu = \"TEXT\"", ""),
  (:toml, "\"KEY\" = 5\nu = \"\"\"TEXT\"\"\"", "\\ \r\n\n  "),
  (:yaml, "\"KEY\": 5\nu: &a !!str \"TEXT\"", "\\\n  "),
  (:yaml, `{"KEY": 5, u: "TEXT"}`, "\\\r\n\t"),
  (:yaml, "\"KEY\": 5\nu: \"TEXT\" \{\{ template }}", ""),
]

test "how a placeholder is escaped never decides which key it follows" (seed: u64) {
  var rng = random.new(seed)
  chars = key_chars.char_list()
  key = "k{List.filled_by(rng.below(4), _ => "{chars[rng.below(chars.size)]}").join("")}t"
  for (format, sample, line_break) in escaped_samples {
    (plain, follower): (Text, Text?) = match rng.below(4) {
      0 => ("$\{{key}.slow}", none)
      1 if not key.has(':') => ("\\ $\{{key}:3000}", "u")
      else => ("$\{{key}}", "u")
    }

    var value = ""
    for char in plain.chars {
      // A blank at the start of a line would be taken for indentation.
      if char != ' ' and rng.below(4) == 0 { value.add(line_break) }
      value.add(spell(char, format, u8(rng.below(12))))
    }

    spelled_key = key.char_list().map(char => spell(char, format, 0)).join("")
    text = sample.replace("KEY", spelled_key).replace("TEXT", value)
    expect follower_in(format, key, text) == follower
  }
}

test "a placeholder is read by the rules of its own quotes" {
  (format, key, text) = each(
    (Format.yaml, "it's", "it's: 5\nu: '$\{it''s}'"),
    (Format.yaml, "it''s", "it''s: 5\nu: $\{it''s}"),
    (Format.yaml, "a b", "a b: 5\nu: $\{a \n  b}"),
    (Format.yaml, "a b", "a b: 5\nu: '$\{a\r\n  b}'"),
    (Format.yaml, "a b", "a b: 5\nu: \"$\{a\n  b}\""),
    (Format.yaml, "a b", "a b: 5\nu: \"$\{a\\\n  \\ b}\""),
    (Format.yaml, "a b", "a b: 5\nu: >\n  $\{a\n  b}"),
    (Format.yaml, "a\u{a0}b", "a\u{a0}b: 5\nu: \"$\{a\\_b}\""),
    (Format.yaml, `a\t`, `{a\t: 5, u: '${a\t}'}`),
    (Format.toml, `a\t`, "'a\\t' = 5\nu = '$\{a\\t}'"),
    (Format.json, "é", `{'\u00e9': 5, 'u': '${\u00E9}'}`),
    (Format.properties, "t", "t=5\nu=$\{\\u00\\\n  74}"),
    (Format.ini, `a\t`, "a\\t=5\nu=$\{a\\t}"),
  )
  expect follower_in(format, key, text) == "u"
}

test "a placeholder that stands for another key in its own format follows nothing" {
  (format, text) = each(
    (Format.properties, "at=5\nu=$\{a\\t} $\{at\\\\:1} $\{\\\\u0061t} $\{\\x61t}"),
    (Format.json, `{"at": 5, "u": "${\\u0061t}"}`),
    (Format.toml, "at = 5\nu = '''$\{\\u0061t} $\{a\\\nt}'''"),
    (Format.yaml, "at: 5\nu: '$\{\\x61t}'\nv: $\{\\x61t}\nw: |\n  $\{\\x61t}"),
    (Format.yaml, "at: 5\nu: \"$\{\\at} $\{a\n  t} $\{a\\ \n  t} $\{a\\\n\n  t}\""),
    (Format.ini, "at=5\nu=$\{\\u0061t}"),
    (Format.env, "at=5\nu=\"$\{\\u0061t}\""),
  )
  expect follower_in(format, "at", text) is none
}

test "an .ini section follows the defaults that it doesn't set" {
  expect follower_in(:ini, "DEFAULT.t", "\u{feff}[b]\n[DEFAULT]\nt=5\n[a]\nt=1") == "b.t"
  expect follower_in(:ini, "DEFAULT.t", "[DEFAULT]\nt=5\n[a]\nT=1") is none
  expect follower_in(:ini, "a.t", "[DEFAULT]\nu=%(t)s\n[a]\nt=5") == "a.u"
}

test "a line that another .ini reader might take for a section follows the defaults too" {
  header = each("  [b]", "\u{c}[b]", "\u{feff}[b]")
  expect follower_in(:ini, "DEFAULT.t", "[DEFAULT]\nt=5\nu=1\n{header}") == "b.t"
}

test "a missing or repeated key is refused" {
  expect value_in(:env, "T", "U=1") fails KeyProblem.missing
  expect value_in(:env, "T", "T=1\nT=2") fails KeyProblem.repeated
  expect value_in(:env, "T", "U=1\nU=2\nT=3") == "3"
}

test "a value is refused if a later key replaces the mapping that it's in" {
  (format, text) = each(
    (Format.json, `{"pay": {"t": 500}, "pay": {"u": 500}}`),
    (Format.yaml, "pay:\n  t: 500\nport: 80\npay:\n  u: 500"),
  )
  expect value_in(format, "pay.t", text) fails KeyProblem.repeated
  expect value_in(format, "pay.u", text) == "500"

  // Readers of several documents merge them, so there the first still counts.
  expect value_in(:yaml, "pay.t", "pay:\n  t: 500\n---\npay:\n  u: 1") == "500"
}

test "several values are edited at once, in any order" {
  edits = [Edit { key: "C", value: "3" }, Edit { key: "A", value: "1000" }]
  expect SettingsFile.parse("A=1\nB=2\nC=300", :env).edited(edits) == "A=1000\nB=2\nC=3"
}

const pieces: List<Text> = [
  "t",
  "5",
  " ",
  "\n",
  "\r",
  "=",
  ":",
  ": ",
  "- ",
  "#",
  "\"",
  "'",
  "\\",
  "[",
  "]",
  "\{",
  "}",
  ",",
  "é",
  "|",
  "&",
  ".",
  "*",
  "$",
  "%(",
]

test "any text is read or refused, and its values never overlap" (format: Format, picks: List<u8>) {
  text = picks.map(pick => pieces[Int(pick) % pieces.size]).join("")
  file = SettingsFile.parse(text, format) catch _ { return }
  var edits = List<Edit>()
  for key, found in file.spans {
    if found.size == 1 and not found[0].is_replaced {
      edits.push(Edit { key, value: file.value(key) })
    }
  }

  expect file.edited(edits) == text
}
