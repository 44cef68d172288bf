// Says why a plan can't fit. It describes the tightest settings that are allowed, since a limit
// that those break is broken by any others too.
import printf
import unicode
import ./changes { in_ms }
import ./covering { cover }
import ./lowering { Lowering, Obstacle, Obstacles }
import ./network { Need, Network, calls_in }
import ./plan { Entry }
import ./waits { Amount, Call, Step, too_long }

// Returns a paragraph for each limit that can't be met.
pub fn explain(network: Network) -> List<Text> {
  plan = network.plan
  values = cover(plan, plan.held_retries())
  tightest = Tightest { network, values, lowering: Lowering.of(network, values) }
  var about_calls = Set<Text>()
  for caller, step in plan.operations {
    for call in calls_in(step) { about_calls.extend(tightest.explain_call(caller, call)) }
  }

  plan.entries.filter_map(entry => tightest.explain_entry(entry)) + about_calls.keys()
}

fn line(text: Str) -> Text { printf.replace_control_chars(text) + "\n" }

data Tightest { network: read Network, values: List<Amount>, lowering: Lowering }

fn Tightest.wait_of(self, step: Step) -> Amount { step.worst_wait(@values) }

fn Tightest.explain_entry(self, entry: Entry) -> Text? {
  if @network.plan.worst_wait(entry, @values) <= entry.deadline { return none }
  line("{@network.names[entry.operation]} can't meet its deadline of {in_ms(entry.deadline)}.")
    + @describe_chain(entry.operation, entry.deadline)
}

fn Tightest.explain_call(self, caller: Size, call: Call) -> List<Text> {
  timeout = @values[call.timeout]
  helper = @network.names[call.helper]
  subject = "{@network.names[caller]}'s call to {helper}"
  if timeout == too_long or @values[call.retries] == too_long {
    return [line("{subject} would take {in_ms(too_long)}.")]
  }

  // Only a pinned timeout can fall short.
  start = "{subject} has a timeout of {in_ms(timeout)} ({@describe_pin(call.timeout)})"
  var paragraphs = List<Text>()
  floor = @network.floor_of(call.helper)
  if timeout < floor {
    paragraphs.push(line("{start}, which is below {helper}'s measured floor of {in_ms(floor)}."))
  }

  if timeout < @wait_of(@network.plan.operations[call.helper]) {
    paragraphs.push(
      line("{start}, which can't cover {helper}'s work.") + @describe_chain(call.helper, timeout)
    )
  }

  paragraphs
}

fn Tightest.describe_pin(self, setting: Size) -> Text {
  number = @network.numbers[setting] else return "fixed in the map"
  "{number.place.describe()} is pinned"
}

// Why even the tightest settings have some of these retries.
fn Tightest.describe_kept_retries(self, setting: Size) -> Text {
  if @network.plan.settings[setting].is_pinned { return @describe_pin(setting) }
  number = @network.numbers[setting] else panic("a fixed number is pinned")
  "the minimum for {number.place.describe()}"
}

// The rows that describe a chain, and the operations and timeouts that they have referred to so
// far.
data Chain {
  excesses: Map<Size, Amount>,  // How much has to come off each operation's work.
  excess: Amount = 0,           // That of the operation that's being broken down.
  rows: List<List<Text>> = [],
  operations: List<Size>,
  under_pins: Obstacles,  // Those that haven't been listed yet.
  mentioned: Set<Size> = Set(),
  listed_above: Map<Size, Amount> = Map(),  // Each timeout's needs above this have been listed.
}

// Breaks down the work of an operation that exceeds `limit`, and of each helper that adds to it.
fn Tightest.describe_chain(self, top: Size, limit: Amount) -> Text {
  var excesses = Map<Size, Amount>()
  excesses[top] = @wait_of(@network.plan.operations[top]) - limit
  under_pins = @lowering.obstacles(@network, top, limit)

  // A later caller may need more off a helper that has already been broken down.
  loop {
    chain = @break_down(top, excesses, under_pins)
    if chain.excesses == excesses { return unicode.format_table(chain.rows, [:left, :right]) }
    excesses = chain.excesses
  }
}

fn Tightest.break_down(
  self,
  top: Size,
  excesses: Map<Size, Amount>,
  under_pins: Obstacles,
) -> Chain {
  operations = @network.plan.operations
  var chain = Chain { excesses, operations: [top], under_pins }, done = 0
  while done < chain.operations.size {
    operation = chain.operations[done]
    chain.excess = chain.excesses[operation]
    chain.add_row(
      @wait_of(operations[operation]),
      0,
      "{@network.names[operation]}, at its tightest",
    )
    @add_step(edit chain, operations[operation], 1)
    done += 1
  }

  chain
}

fn Chain.add_row(edit self, wait: Amount, depth: Size, text: Str) {
  @rows.push(["", in_ms(wait), "  ".repeat(depth) + text])
}

fn Tightest.add_step(self, edit chain: Chain, step: Step, depth: Size) {
  wait = @wait_of(step)
  match step {
    :own_work(_) => if wait > 0 { chain.add_row(wait, depth, "its own work") }
    :call(call) => {
      chain.add_row(wait, depth, @describe_call(edit chain, call))
      if @network.plan.settings[call.timeout].is_pinned {
        @add_needs_under_pin(edit chain, call, depth + 1)
      } else {
        @add_lesser_needs(edit chain, call, depth + 1)
      }
    }
    :sequence(steps) => for inner in steps { @add_step(edit chain, inner, depth) }
    :parallel(steps) => {
      chain.add_row(wait, depth, "in parallel")

      // A branch isn't in the way if the limit could be met without touching it.
      for branch in steps.filter(branch => @wait_of(branch) > wait - chain.excess) {
        if branch is :sequence(_) {
          chain.add_row(@wait_of(branch), depth + 1, "in sequence")
          @add_step(edit chain, branch, depth + 2)
        } else {
          @add_step(edit chain, branch, depth + 1)
        }
      }
    }
  }
}

// What a timeout in whole seconds has to get down to, for `excess` to come off it. It's none for
// any other timeout, or if only a fraction of a second would do.
fn Tightest.second_to_reach(self, timeout: Size, excess: Amount) -> Amount? {
  setting = @network.plan.settings[timeout]
  second = setting.round_down(max(@values[timeout] - excess, 0))
  if setting.in_whole_seconds and second > 0 { second } else { none }
}

// Lists what would still hold the call's timeout too high if its greatest need were mended.
fn Tightest.add_lesser_needs(self, edit chain: Chain, call: Call, depth: Size) {
  timeout = call.timeout
  limit = @second_to_reach(timeout, chain.excess) else max(@values[timeout] - chain.excess, 0)
  listed_above = chain.listed_above.get(timeout) else too_long
  if limit >= listed_above { return }
  chain.listed_above[timeout] = limit
  greatest = @network.greatest_need(@values, timeout)
  for need in @network.needs_of(timeout) {
    time = @network.time_for(@values, need)
    if need != greatest and limit < time {
      reason = @mention(edit chain, timeout, need) + @describe_sharing(call, need)
      if time <= listed_above {
        chain.add_row(time, depth, "which also has to cover {reason}")
      }
    }
  }
}

// Lists what would still be in the way once the call's pinned timeout was lowered.
fn Tightest.add_needs_under_pin(self, edit chain: Chain, call: Call, depth: Size) {
  obstacles = chain.under_pins.swap_remove(call.timeout) else return
  for Obstacle { need, excess } in obstacles {
    if need is :work_of(helper) { chain.add_helper(helper, excess) }
    reason = @network.describe_need(need) + @describe_sharing(call, need)
    chain.add_row(@network.time_for(@values, need), depth, "which also has to cover {reason}")
  }
}

// Describes the timeout's need. If it's a helper's work, that's broken down further on.
fn Tightest.mention(self, edit chain: Chain, timeout: Size, need: Need) -> Text {
  if need is :work_of(helper) {
    excess = match @second_to_reach(timeout, chain.excess) {
      some(second) => @network.time_for(@values, need) - second
      none => chain.excess
    }

    chain.add_helper(helper, excess)
  }

  @network.describe_need(need)
}

fn Chain.add_helper(edit self, helper: Size, excess: Amount) {
  @excesses[helper] = max(excess, @excesses.get(helper) else 0)
  if not @mentioned.has(helper) {
    @mentioned.add(helper)
    @operations.push(helper)
  }
}

// Names the key to split, if the need comes from another call's helper.
fn Tightest.describe_sharing(self, call: Call, need: Need) -> Text {
  if need == :floor_of(call.helper) or need == :work_of(call.helper) { return "" }
  number = @network.numbers[call.timeout] else panic("only a key can be shared")
  ", which shares {number.place.describe()}"
}

fn Tightest.describe_call(self, edit chain: Chain, call: Call) -> Text {
  reason = if @network.plan.settings[call.timeout].is_pinned {
    @describe_pin(call.timeout)
  } else {
    need = @network.greatest_need(@values, call.timeout)
    is_rounded = @network.time_for(@values, need) < @values[call.timeout]
    @mention(edit chain, call.timeout, need)
      + @describe_sharing(call, need)
      + if is_rounded { ", rounded up to whole seconds" } else { "" }
  }

  var text = "calls {@network.names[call.helper]} with a timeout of "
    + "{in_ms(@values[call.timeout])} ({reason})"
  retries = @values[call.retries]
  if retries > 0 {
    text.add(", {retries.with_noun("retry", "retries")} ({@describe_kept_retries(call.retries)})")
  }

  pauses = call.pauses.total(retries)
  if pauses > 0 { text.add(" and {in_ms(pauses)} of pauses") }
  text
}
