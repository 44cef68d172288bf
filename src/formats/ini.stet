// An .ini file has settings in sections, and a value goes on in the lines that are indented
// further.
import scan { Scanner }
import ./references { Contents, References, names_between }
import ./scanning { blanks, is_at_line_end, line_ends, read_bare, skip_line }
import ./spans { Span, joined }

const key_ends = ascii_set("=:\r\n")
const comments = ascii_set("#;")

// Python's reader keeps what comes after a ; or a # as part of the value, so a reference may be
// anywhere up to `line_end`, where the value's last line ends.
data Assignment { span: Span, section: Text, line_end: Size }

pub fn read_ini(edit input: Scanner) -> Contents {
  var assignments = List<Assignment>(), headers = List<Text>()
  var section = "", key_indent: Size? = none, line_start: Size = 0
  while not input.is_at_end() {
    line_end = input.offset() + (input.rest.find_in(line_ends) else input.rest.size)
    header = header_in(input.text[line_start..line_end])
    if header is some(title) { headers.push(title) }

    indent = input.eat_while(blanks).size
    if is_at_line_end(input) or comments.has(input.rest[0]) {
      // A blank line or a comment doesn't end a value.
    } else if key_indent is some(outer) and indent > outer {
      edit last = assignments[assignments.size - 1]
      last.span.end = read_bare(edit input, "", line_ends, comments).end
      last.line_end = line_end
    } else if input.eat("[") {
      section = header else panic("the line starts with a bracket")
      key_indent = none
    } else {
      key = joined(section, input.eat_until_one_of(key_ends).trim())
      if input.eat("=") or input.eat(":") {
        input.skip_while(blanks)
        span = read_bare(edit input, key, line_ends, comments)
        assignments.push(Assignment { span, section, line_end })
        key_indent = indent
      }
    }

    skip_line(edit input)
    line_start = input.offset()
  }

  references = references_in(input.text, assignments, headers)
  var spans = List<Span>()
  for assignment in take assignments { spans.push(assignment.span) }
  Contents { spans, references }
}

// The section that some reader might take this line to begin, even where `read_ini` takes it for
// part of a value. Any such section may inherit the defaults.
fn header_in(line: Str) -> Str? {
  (try line.trim_prefix("\u{feff}").trim().strip_prefix("[")).cut(']').0.trim()
}

// Finds placeholders, `%(key)s` and `${section:key}`, and what the section of each of `headers`
// inherits from [DEFAULT].
fn references_in(text: Str, assignments: [Assignment], headers: [Text]) -> References {
  var found = References(ignores_case: true)
  keys = Set.of(assignments.map(assignment => assignment.span.key.lower_ascii()))
  for Assignment { span, section, line_end } in assignments {
    value = text[span.from..line_end]
    found.add_placeholders(value, span.key)
    names = names_between(value, "%(", ")") + names_between(value, "$\{", "}")
    add_in_section(edit found, section, names, span.key)
    if section != "DEFAULT" { continue }
    for heir in headers {
      inherited = joined(heir, span.key.trim_prefix("DEFAULT."))
      if not keys.has(inherited.lower_ascii()) {
        found.add(span.key, inherited)
        add_in_section(edit found, heir, names, inherited)
      }
    }
  }

  found
}

fn add_in_section(edit found: References, section: Str, names: [Text], follower: Str) {
  for name in names {
    found.add(name, follower)  // Some readers also look above the first section.
    key = if name.has(':') { name.replace(":", ".") } else { joined(section, name) }
    found.add(key, follower)
  }
}
