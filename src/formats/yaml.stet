// YAML's mappings and lists, by indentation or in brackets. Aliases aren't expanded, but each span
// lists the layers that it's under, since editing it would also change whatever an alias gives it
// to. An anchor just before a value stays in its text, so that value never reads as a number.
import scan { Scanner }
import ./bracketed { read_value }
import ./layers { MappingKey, unknown_key }
import ./quoting { Quoting }
import ./references { Contents }
import ./scanning {
  blanks, is_at_line_end, line_ends, no_comments, read_bare, skip_line, starts_with_mark,
}
import ./spans { Members, Span, add_layer, joined }
import ./yaml_keys { is_at_brackets, read_anchors, read_yaml_key, word_ends }

// A key or a list item, whose value takes in the lines that are indented further.
type Parent {
  indent: Int,
  path: Text,
  first_span: Size,
  is_item: Bool = false,
  item_count: Size = 0,
  members: Members = Members(),
  anchors: List<Text> = [],
  is_unclear: Bool = false,  // A line wasn't understood, so `members` may be wrong.
}

// Text without quotes may go on in the lines below. After `|` or `>`, a # there isn't a comment.
type OpenText = plain | block

fn document(first_span: Size) -> Parent { Parent { indent: -1, path: "", first_span } }

pub fn read_yaml(edit input: Scanner) -> Contents {
  var spans = List<Span>(), parents: List<Parent> = [document(0)], open_text: OpenText? = none
  while not input.is_at_end() {
    line_start = input.offset()
    indent = input.eat_while(blanks).size
    goes_on = open_text is not none and indent > parents[parents.size - 1].indent
    comments: AsciiSet = if goes_on and open_text == :block { no_comments } else { "#" }
    if is_at_line_end(input) or comments.has(input.rest[0]) {
      // A blank line or a comment doesn't end a value.
    } else if indent == 0
        and (starts_with_mark(input.rest, "---") or starts_with_mark(input.rest, "...")) {
      close_while(edit parents, edit spans, _ => true)
      parents.push(document(spans.size))
      _ = input.eat("---") or input.eat("...")
      open_text = read_rest_of_line(edit input, edit parents, edit spans)
    } else if goes_on {
      spans[spans.size - 1].end = read_bare(edit input, "", line_ends, comments).end
    } else if not (indent == 0 and input.peek_byte() == '%') {
      read_markers(edit input, line_start, edit parents, edit spans)
      open_text = read_rest_of_line(edit input, edit parents, edit spans)
    }

    skip_line(edit input)
  }

  close_while(edit parents, edit spans, _ => true)
  var contents = Contents.with_placeholders(input.text, spans)
  add_aliases(edit contents, input.text)
  contents
}

// Notes each `*anchor` in a value.
fn add_aliases(edit contents: Contents, text: Str) {
  for span in contents.spans {
    value = text[span.from..span.end]
    if not value.has('*') { continue }
    for word in value.split_in(word_ends) {
      if word.strip_prefix("*") is some(anchor) { contents.references.add_alias(anchor, span) }
    }
  }
}

// Takes off the innermost parents that have ended, and adds their layers to the spans in them.
fn close_while(edit parents: List<Parent>, edit spans: List<Span>, has_ended: fn(Parent) -> Bool) {
  while parents.last() is some(parent) and has_ended(parent) {
    if parent.is_unclear {
      add_layer(edit spans[parent.first_span..], :key(unknown_key))
    } else {
      parent.members.add_layers(edit spans)
    }

    for anchor in parent.anchors { add_layer(edit spans[parent.first_span..], :anchor(anchor)) }

    _ = parents.pop()
  }
}

// Reads any `- ` marks and the `key:` that begin a line, and leaves the innermost last in
// `parents`.
fn read_markers(
  edit input: Scanner,
  line_start: Size,
  edit parents: List<Parent>,
  edit spans: List<Span>,
) {
  while starts_with_mark(input.rest, "-") {
    indent = input.offset() - line_start

    // A list may be indented just as far as its key.
    close_while(
      edit parents,
      edit spans,
      last => last.indent > indent or (last.indent == indent and last.is_item),
    )

    edit list = parents[parents.size - 1]
    path = joined(list.path, "{list.item_count}")
    list.item_count += 1
    parents.push(Parent { indent, path, first_span: spans.size, is_item: true })
    _ = input.eat("-")
    input.skip_while(blanks)
  }

  indent = input.offset() - line_start
  key = read_key_and_colon(edit input) else return
  close_while(edit parents, edit spans, last => last.indent >= indent)
  path = joined(parents[parents.size - 1].path, key.text)
  parents[parents.size - 1].members.add(key, spans.size, edit spans)
  parents.push(Parent { indent, path, first_span: spans.size })
}

// Reads `key:` if that's next, and otherwise nothing.
fn read_key_and_colon(edit input: Scanner) -> MappingKey? {
  // The key in `? key` and `: value` can be anything, so both halves go under the key "?".
  if starts_with_mark(input.rest, "?") or starts_with_mark(input.rest, ":") {
    _ = input.next()
    return unknown_key
  }

  if is_at_brackets(input, :indented) { return none }
  var ahead = copy input
  key = read_yaml_key(edit ahead, :indented)
  ahead.skip_while(blanks)
  if not ahead.eat(":") { return none }
  input = ahead
  key
}

// Reads the value on this line, if there is one.
fn read_rest_of_line(
  edit input: Scanner,
  edit parents: List<Parent>,
  edit spans: List<Span>,
) -> OpenText? {
  input.skip_while(blanks)
  var ahead = copy input
  parents[parents.size - 1].anchors.append(read_anchors(edit ahead, :indented))
  if is_at_line_end(ahead) or ahead.peek_byte() == '#' { return none }

  first = ahead.rest[0]
  if first is '{' | '[' | '"' | '\'' {
    read_enclosed_value(edit input, edit parents, edit spans)
    return none
  }

  key = parents[parents.size - 1].path
  quoting: Quoting = if first == '|' { :literal } else { :yaml_bare }
  spans.push(Span { ..read_bare(edit input, key, line_ends, "#"), quoting })
  if first is '|' | '>' { :block } else { :plain }
}

// Reads a value that opens with a bracket or a quote. YAML allows only a comment after the closing
// one, so a line that goes on is a template, such as `{{ name }}-500`. What looked like keys in it
// may be no such thing, and it may add unseen keys to the mappings around it.
fn read_enclosed_value(edit input: Scanner, edit parents: List<Parent>, edit spans: List<Span>) {
  key = parents[parents.size - 1].path
  from = input.offset()
  first_span = spans.size
  read_value(edit input, :yaml, key, edit spans)
  input.skip_while(blanks)
  if is_at_line_end(input) or input.peek_byte() == '#' { return }

  spans.truncate(first_span)
  spans.push(read_rest_of_template(edit input, key, from))
  for edit parent in parents { parent.is_unclear = true }
}

// A template is all one text, which holds no number but may hold placeholders. Its quoting isn't
// settled until it's filled in, so that goes by the enclosed part, which began at `from`. If that
// has a double quote, escapes are read, so that `"${caf\u00e9}" {{ more }}` still follows `café`.
fn read_rest_of_template(edit input: Scanner, key: Str, from: Size) -> Span {
  quoting: Quoting = if input.text_since(from).has('"') { :yaml_double } else { :yaml_single }
  Span { ..read_bare(edit input, key, line_ends, "#"), from, quoting }
}
