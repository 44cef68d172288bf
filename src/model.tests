// Draws a whole system, as the text that a user would write, and judges settings by playing out its
// calls. It shares no code with the program.
import random { Rng }

// How a file writes each setting, with KEY and § for its key and its value.
table Syntax | path: Str          | opening: Str | line: Str          | closing: Str {
  yaml       | "a.yaml"           | "---\n"      | "KEY: §  # 20"     | ""
  env        | "b.env"            | "# 20\n"     | "export KEY='§'\r" | ""
  json       | "c/app.json"       | "\{\n"       | `  "KEY": §,`      | `"port": 20}`
  toml       | "d.toml"           | "\n"         | "KEY = §"          | "[other]\nt10 = 20"
  properties | "c/app.properties" | "! 20\n"     | "KEY §"            | ""
  ini        | "f.ini"            | "; 20\n"     | "KEY: § ; note"    | "[other]\nr0 = 20"
}

// Every file has all of these. Timeouts begin with t and their level, retries with r, and attempts
// with a. With so few, calls often share one.
const keys: List<Text> = ["t10", "t11", "t20", "t21", "r0", "r1", "a0", "pause"]

pub data Key { file: Syntax, name: Text }
type Number = key(Key) | fixed(Int)

pub fn Key.is_count(self) -> Bool { @name[0] is 'r' | 'a' }
pub fn Key.describe(self) -> Text { "{@file.path} {@name}" }

// A call makes `extra_attempts` more than its `count` says.
data Call {
  helper: Size,
  timeout: Number,
  count: Number,
  extra_attempts: Int,
  min_retries: Int? = none,
  pause: Number,
}

// An operation makes its first two calls in a row, and its third either beside them or afterward.
data Operation { file: Syntax, own_ms: Int, calls: List<Call>, is_parallel: Bool }

pub data Entry { operation: Size, deadline: Int }

pub type Values = Map<Key, Int>

// Operation 0 calls nothing, 1 and 2 are on level 1, and 3 and 4 on level 2. `pinned` and
// `in_seconds` say whose service lists each key. Times are multiplied by `scale`, so that in some
// systems they're long enough for whole seconds to matter.
pub data System {
  operations: List<Operation> = [],
  is_grouped: Bool,  // Whether there's a service for each file, and not for each operation.
  scale: Int,
  entries: List<Entry> = [],
  floors: List<Int> = [],
  values: Values = Map(),
  pinned: Map<Key, Size> = Map(),
  in_seconds: Map<Key, Size> = Map(),
  whole_seconds: Set<Key> = Set(),
  named: Set<Key> = Set(),
}

pub fn System.draw(seed: u64, is_grouped: Bool, has_minimums: Bool) -> System {
  var rng = random.new(seed)
  scale = if rng.below(2) == 0 { 1 } else { 100 }
  var system = System { is_grouped, scale }, entries: List<Size> = [3 + rng.below(2)]
  files = [Syntax.all[rng.below(6)], Syntax.all[rng.below(6)]]
  for file in files {
    for name in keys {
      system.values[Key { file, name }] = match name[0] {
        't' => 1 + rng.below(scale * if name[1] == '1' { 60 } else { 900 })
        'a' => 1 + rng.below(3)
        else => rng.below(4)
      }
    }
  }

  for at in 0..5 {
    file = files[rng.below(2)]
    calls = List.filled_by(if at == 0 { 0 } else { 3 }, _ => system.draw_call(edit rng, at, file))
    system.operations.push(Operation {
      file,
      own_ms: rng.below(9 * scale),
      calls,
      is_parallel: rng.below(2) == 0,
    })

    system.floors.push(1 + rng.below(scale * if at == 0 { 15 } else { 150 }))
  }

  if has_minimums { system.draw_minimums(seed) }

  // Deadlines are most telling at the edge of what's possible.
  edges = [
    system.tightest(keeps_retries: false),
    system.tightest(keeps_retries: true),
    system.values,
  ]
  slack = [-1, 0, rng.below(300 * scale)]
  if is_grouped {
    for _ in 0..2 { _ = entries.push_unique(1 + rng.below(4)) }
  }

  // Entries often have the same edge and slack, or it would be rare for them all to fit already.
  var edge = 0, spare = 0
  for at, operation in entries {
    if at == 0 or rng.below(2) == 0 {
      edge = rng.below(3)
      spare = slack[rng.below(3)]
    }

    system.entries.push(Entry { operation, deadline: system.work(operation, edges[edge]) + spare })
  }

  system
}

fn System.draw_call(edit self, edit rng: Rng, caller: Size, file: Syntax) -> Call {
  level = (caller + 1) / 2
  timeout = Key { file, name: "t{level}{rng.below(2)}" }
  count = Key { file, name: keys[4 + rng.below(3)] }
  call = Call {
    helper: rng.below(2 * level - 1),
    timeout: if rng.below(8) == 0 { :fixed(20.pow(level) * @scale) } else { :key(timeout) },
    count: if rng.below(5) == 0 { :fixed(1) } else { :key(count) },
    extra_attempts: if count.name == "a0" { 0 } else { 1 },
    pause: if rng.below(2) == 0 { :fixed(2) } else { :key(Key { file, name: "pause" }) },
  }

  for number in [call.timeout, call.count] {
    :key(key) = number else continue
    @named.add(key)
    if rng.below(12) == 0 { @pinned[key] = caller }
    if rng.below(8) == 0 and not key.is_count() { @in_seconds[key] = caller }
  }

  if call.timeout is :key(key) and @scale > 1 and rng.below(3) == 0 {
    @in_seconds[key] = caller
    @whole_seconds.add(key)
    @values[key] = @values[key].round_up(1000)
  }

  call
}

// These have their own generator, so that a seed gives the same calls with them and without.
fn System.draw_minimums(edit self, seed: u64) {
  var rng = random.new(~seed)
  for edit operation in @operations {
    for edit call in operation.calls {
      if rng.below(4) == 0 { call.min_retries = rng.below(3) }
    }
  }
}

fn quoted_keys(listed: Map<Key, Size>, members: [Size]) -> Text {
  listed.keys().filter(key => members.has(listed[key])).map(key => "'{key.name}'").join(", ")
}

fn Number.json(self) -> Text {
  match self {
    :key(key) => "'{key.name}'"
    :fixed(number) => "{number}"
  }
}

fn Call.json(self, target: Str) -> Text {
  count_name = if @extra_attempts == 0 { "attempts" } else { "retries" }
  minimum = if @min_retries is some(count) { "'min_retries': {count}, " } else { "" }
  "\{'call': {target}, 'timeout': {@timeout.json()}, '{count_name}': {@count.json()}, "
    + "{minimum}'pause': {@pause.json()}, 'backoff': 2, 'max_pause': 5}"
}

fn System.service_of(self, at: Size) -> Text {
  if @is_grouped { @operations[at].file.name } else { "s{at}" }
}

// How a call or an entry names the operation.
fn System.target(self, at: Size) -> Text {
  "'{@service_of(at)}'" + if @is_grouped { ", 'operation': 's{at}'" } else { "" }
}

fn System.work_fields(self, at: Size) -> Text {
  operation = @operations[at]
  steps: Text = match operation.calls.map(call => call.json(@target(call.helper))) {
    [a, b, c] if operation.is_parallel => "\{'parallel': [\{'sequence': [{a}, {b}]}, {c}]}"
    calls => calls.join(", ")
  }

  "'own_ms': {operation.own_ms}, 'steps': [{steps}]"
}

fn System.entry_fields(self) -> Text {
  if not @is_grouped {
    return "'entry': {@target(@entries[0].operation)}, 'deadline_ms': {@entries[0].deadline}"
  }

  listed = @entries.map(
    entry => "\{'service': {@target(entry.operation)}, 'deadline_ms': {entry.deadline}}"
  )
  "'entries': [{listed.join(", ")}]"
}

fn System.map_text(self) -> Text {
  var services = List<Text>()
  callers_first: List<Size> = [4, 3, 2, 1, 0]
  for name, members in callers_first.group_by(at => @service_of(at)) {
    work = if @is_grouped {
      "'operations': \{{members.map(at => "'s{at}': \{{@work_fields(at)}}").join(", ")}}"
    } else {
      @work_fields(members[0])
    }

    services.push(
      "'{name}': \{'settings': '{@operations[members[0]].file.path}', {work}, "
        + "'pinned': [{quoted_keys(@pinned, members)}], 'in_seconds': [{quoted_keys(@in_seconds, members)}]}"
    )
  }

  "\{{@entry_fields()}, 'services': \{{services.join(",\n")}}}".replace("'", `"`)
}

// In a service with operations, the rows of operation 0 name none.
fn System.times_text(self) -> Text {
  var times: Text = if @is_grouped { "service,operation,ms\n" } else { "service,ms\n" }
  for at, floor in @floors {
    var name = @service_of(at)
    if @is_grouped {
      name.add(if at == 0 { "," } else { ",s{at}" })
    }

    times.add("{name},{floor}\n{name},{floor / 2}\n")
  }

  times
}

fn System.spell(self, key: Key, value: Int) -> Text {
  if not @in_seconds.has(key) { return "{value}" }
  if @whole_seconds.has(key) { return "{value / 1000}" }
  if value % 1000 == 0 { "{value / 1000}.0" } else { "{F64(value) / 1000.0}" }
}

fn System.file_text(self, file: Syntax, values: Values) -> Text {
  lines = keys.map(name => {
    key = Key { file, name }
    file.line.replace("KEY", name).replace("§", @spell(key, values[key]))
  })

  "{file.opening}{lines.join("\n")}\n{file.closing}"
}

// Every input's path and text, when the settings have these values.
pub fn System.files(self, values: Values) -> List<(Text, Text)> {
  var files: List<(Text, Text)> = [("calls.json", @map_text()), ("times.csv", @times_text())]
  for file in Set.of(values.map((key, _) => key.file)) {
    files.push(("etc/{file.path}", @file_text(file, values)))
  }

  files
}

// Takes each value from where `files` would have put it.
pub fn System.read_values(self, read: fn(Str) -> Text?) -> Values {
  Map.of(@values.keys(), key => {
    (before, after) = key.file.line.replace("KEY", key.name).cut_text("§")
    text = read("etc/{key.file.path}") else panic("a file is gone")
    line =
      text.split('\n').first_where(line => line.starts_with(before)) else panic("a key is gone")
    number =
      line.trim_prefix(before).trim_suffix(after else "").to_float() else panic("it's no number")
    ms = if @in_seconds.has(key) { number * 1000.0 } else { number }
    (key, ms.round().to_int() else panic("it's too large"))
  })
}

fn Number.among(self, values: Values) -> Int {
  match self {
    :key(key) => values[key]
    :fixed(number) => number
  }
}

fn Call.wait(self, values: Values) -> Int {
  var wait = 0
  for attempt in 0..@count.among(values) + @extra_attempts {
    if attempt > 0 { wait += min(@pause.among(values) * 2.pow(attempt - 1), 5) }
    wait += @timeout.among(values)
  }

  wait
}

fn System.work(self, at: Size, values: Values) -> Int {
  operation = @operations[at]
  [a, b, c] = operation.calls.map(call => call.wait(values)) else return operation.own_ms
  operation.own_ms + if operation.is_parallel { max(a + b, c) } else { a + b + c }
}

fn System.calls(self) -> List<Call> { @operations.flat_map(operation => operation.calls) }

fn System.need(self, call: Call, values: Values) -> Int {
  max(@floors[call.helper], @work(call.helper, values))
}

pub fn System.fits(self, values: Values) -> Bool {
  @entries.all(entry => @work(entry.operation, values) <= entry.deadline)
    and @calls().all(call => call.timeout.among(values) >= @need(call, values))
}

pub fn System.may_change(self, key: Key) -> Bool { @named.has(key) and not @pinned.has(key) }

fn System.smallest_change(self, key: Key) -> Int {
  if @whole_seconds.has(key) { 1000 } else { 1 }
}

// A call that's short of its minimum may only be so because it was before.
pub fn System.keeps_minimums(self, values: Values) -> Bool {
  @calls().all(call => call.keeps_minimum(@values, values))
}

fn Call.keeps_minimum(self, before: Values, after: Values) -> Bool {
  minimum = @min_retries else return true
  @count.among(after) + @extra_attempts > minimum or @count.among(after) >= @count.among(before)
}

// The least that every value could be.
pub fn System.tightest(self, keeps_retries: Bool) -> Values {
  var values = copy @values
  for key in @named {
    if @may_change(key) and not (keeps_retries and key.is_count()) {
      values[key] = if key.name == "a0" { 1 } else { 0 }
    }
  }

  for call in @calls() {
    :key(key) = call.count else continue
    while not call.keeps_minimum(@values, values) { values[key] += 1 }
  }

  @raise_to_needs(values)
}

// Whether the key could take its next larger value, if its callers were raised to cover that.
pub fn System.has_room_for_more(self, key: Key, values: Values) -> Bool {
  var more = copy values
  more[key] += @smallest_change(key)
  @fits(@raise_to_needs(more))
}

// The calls are in order of their level, lowest first.
fn System.raise_to_needs(self, take values: Values) -> Values {
  for call in @calls() {
    if call.timeout is :key(key) and @may_change(key) {
      values[key] = max(values[key], @need(call, values).round_up(@smallest_change(key)))
    }
  }

  values
}

test "drawn systems often fit, need trimming, need retries cut, and can't fit" {
  has_whole_seconds = each(false, true)
  is_grouped = each(false, true)
  has_minimums = each(false, true)
  var outcomes = [0; 4]
  for seed in 0..400 {
    system = System.draw(u64(seed), is_grouped, has_minimums)
    if system.whole_seconds.is_empty() == has_whole_seconds { continue }
    tries = [
      system.values,
      system.tightest(keeps_retries: true),
      system.tightest(keeps_retries: false),
    ]
    outcomes[tries.find_where(values => system.fits(values)) else 3] += 1
  }

  expect outcomes.min() is some(rarest) and rarest >= 10
}
