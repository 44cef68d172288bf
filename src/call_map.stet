// The map of calls, as the user writes it in JSON. README.md describes its fields.
import json { Node }
import scan
import ./floors { Percentile, one_percent, slowest }
import ./naming { Name }
import ./places { Role }
import ./problem { problem }
import ./waits { Amount, Growth, too_long }

// A number is either under a key in the caller's settings file, or fixed in its code.
pub type Source = key(Text) | fixed(Amount)

pub data MappedCall {
  helper: Name,
  timeout: Source,
  retries: Source,
  counts_first_attempt: Bool,  // The number in `retries` was given as attempts.
  min_retries: Amount,         // It counts retries even then.
  pause: Source,
  growth: Growth,
  max_pause: Source,
}

pub fn MappedCall.count_role(self) -> Role {
  claim result is :retries | :attempts and (result == :attempts) == @counts_first_attempt

  if @counts_first_attempt { :attempts } else { :retries }
}

pub type Work = call(MappedCall) | sequence(List<Work>) | parallel(List<Work>)

// Something that a service does. `file`, `pinned` and `in_seconds` are the service's.
pub data Operation {
  name: Name,
  file: Text?,
  own_time: Amount,
  pinned: List<Text>,
  in_seconds: List<Text>,
  steps: List<Work>,
}

pub data MappedEntry { name: Name, deadline: Amount }

pub data CallMap { entries: List<MappedEntry>, percentile: Percentile, operations: List<Operation> }

pub fn CallMap.parse(text: Str) -> CallMap {
  options = json.Options { allow_comments: true }
  read_map(json.parse_with(text, options).root()) catch json.Error(e) {
    fail problem(describe(e, text))
  }
}

// An Error's own text hides the services' names.
fn describe(error: json.Error, text: Str) -> Text {
  if error.offset is some(offset) {
    return "line {scan.position(text, offset).line}: {error.reason}"
  }

  if error.path.is_empty() { "{error.reason}" } else { "{error.path}: {error.reason}" }
}

// Unknown names are refused throughout, since a misspelled "pinned" would otherwise pin nothing.
fn read_map(root: Node) -> CallMap {
  root.deny_unknown_names(["entries", "entry", "deadline_ms", "floor_percentile", "services"])
  CallMap {
    entries: read_entries(root),
    percentile: read_percentile(root.at("floor_percentile")),
    operations: read_services(root.at("services")),
  }
}

fn read_percentile(node: Node) -> Percentile {
  if not node.has_value() { return slowest }

  // `decimal` accepts a long number in quotes too.
  written = node.as_float() else (node.as_text() else "").to_float()
  if written is some(number) and number <= 1.0 {
    fail node.error("must be above 1, since it's a percentage such as 99")
  }

  node.decimal(one_percent + 1, slowest, places: 3)
}

fn read_entries(root: Node) -> List<MappedEntry> {
  listed = root.at("entries")
  if not listed.has_value() {
    name = Name { service: root.at("entry").text() }
    return [MappedEntry { name, deadline: read_deadline(root) }]
  }

  if root.at("entry").has_value() or root.at("deadline_ms").has_value() {
    fail listed.error("can't be given beside entry or deadline_ms")
  }

  var entries = List<MappedEntry>()
  for node in listed.items() {
    node.deny_unknown_names(["service", "operation", "deadline_ms"])
    name = read_name(node, "service")
    if entries.any(entry => entry.name == name) { fail problem("entries: {name} is listed twice") }
    entries.push(MappedEntry { name, deadline: read_deadline(node) })
  }

  if entries.is_empty() { fail listed.error("can't be empty") }
  entries
}

fn read_name(node: Node, service_field: Str) -> Name {
  Name { service: node.at(service_field).text(), operation: node.at("operation").opt_text() }
}

fn read_deadline(node: Node) -> Amount { node.at("deadline_ms").int(1, too_long - 1) }

fn read_services(node: Node) -> List<Operation> {
  var operations = List<Operation>()
  for member in node.entries() { operations.append(read_service(member.name, member.value)) }
  operations
}

fn read_service(service: Str, node: Node) -> List<Operation> {
  node.deny_unknown_names(["settings", "own_ms", "pinned", "in_seconds", "steps", "operations"])
  listed = node.at("operations")
  if not listed.has_value() { return [read_operation(Name { service }, node, node)] }
  if node.at("own_ms").has_value() or node.at("steps").has_value() {
    fail listed.error("can't be given beside own_ms or steps")
  }

  var operations = List<Operation>()
  for member in listed.entries() {
    if member.name.is_empty() {
      fail listed.error("can't have an operation with an empty name")
    }

    member.value.deny_unknown_names(["own_ms", "steps"])
    operations.push(read_operation(Name { service, operation: member.name }, node, member.value))
  }

  if operations.is_empty() { fail listed.error("can't be empty") }
  operations
}

fn read_operation(take name: Name, service: Node, work: Node) -> Operation {
  Operation {
    name,
    file: service.at("settings").opt_text(),
    own_time: work.at("own_ms").opt_int(min: 0) else 0,
    pinned: read_keys(service.at("pinned")),
    in_seconds: read_keys(service.at("in_seconds")),
    steps: if work.at("steps").has_value() { read_steps(work.at("steps")) } else { [] },
  }
}

fn read_keys(node: Node) -> List<Text> {
  if node.has_value() { node.items().map(key => key.text()) } else { [] }
}

fn read_steps(node: Node) -> List<Work> { node.items().map(step => read_step(step)) }

fn read_step(node: Node) -> Work {
  if node.get("sequence") is some(steps) {
    node.deny_unknown_names(["sequence"])
    :sequence(read_steps(steps))
  } else if node.get("parallel") is some(steps) {
    node.deny_unknown_names(["parallel"])
    :parallel(read_steps(steps))
  } else {
    :call(read_call(node))
  }
}

fn read_call(node: Node) -> MappedCall {
  node.deny_unknown_names([
    "call", "operation", "timeout", "retries", "attempts", "min_retries", "pause", "backoff",
    "max_pause",
  ])
  attempts = read_source(node.at("attempts"))
  retries = read_source(node.at("retries"))
  if attempts is not none and retries is not none {
    fail node.error("can't have both retries and attempts")
  }

  minimum = node.at("min_retries")
  if minimum.has_value() and attempts is none and retries is none {
    fail minimum.error("can't be given without retries or attempts")
  }

  backoff = node.at("backoff")
  MappedCall {
    helper: read_name(node, "call"),
    timeout: read_source(node.at("timeout")) else fail node.error("needs a timeout"),
    counts_first_attempt: attempts is not none,
    retries: attempts else retries else :fixed(0),
    min_retries: read_minimum(minimum),
    pause: read_source(node.at("pause")) else :fixed(0),
    growth: if backoff.has_value() {
      backoff.decimal(100, Int.max_value(), places: 2)
    } else {
      100
    },
    max_pause: read_source(node.at("max_pause")) else :fixed(too_long),
  }
}

// `int` alone would accept a huge number in quotes.
fn read_minimum(node: Node) -> Amount {
  match node.value() {
    :missing | :null => 0
    :number(_) => node.int(min: 0)
    else => fail node.error("must be a number")
  }
}

fn read_source(node: Node) -> Source? {
  match node.value() {
    :missing => none
    :text(key) => :key(key)
    :number(_) => :fixed(node.int(min: 0))
    else => fail node.error("must be a key in the settings file, or a number")
  }
}
