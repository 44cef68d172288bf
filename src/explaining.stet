// Says why a plan can't fit. This is only the wording, and blame.stet chooses what's shown.
import printf
import unicode
import ./blame { Fault, Row, Subject, chain_beneath, faults_of, late_entries }
import ./changes { in_ms }
import ./network { Need, Network, calls_in }
import ./obstacles { Tightest }
import ./plan { Entry }
import ./waits { Amount, Call, too_long }

// Returns a paragraph for each limit that can't be met.
pub fn explain(network: Network) -> List<Text> {
  tightest = Tightest.of(network)
  var about_calls = Set<Text>()
  for caller, step in network.plan.operations {
    for call in calls_in(step) {
      for fault in faults_of(tightest, call) {
        about_calls.add(explain_fault(tightest, caller, call, fault))
      }
    }
  }

  late_entries(tightest).map(entry => explain_late_entry(tightest, entry)) + about_calls.keys()
}

fn line(text: Str) -> Text { printf.replace_control_chars(text) + "\n" }

fn explain_late_entry(tightest: Tightest, entry: Entry) -> Text {
  name = tightest.network.names[entry.operation]
  line("{name} can't meet its deadline of {in_ms(entry.deadline)}.")
    + describe_chain(tightest, entry.operation, entry.deadline)
}

fn explain_fault(tightest: Tightest, caller: Size, call: Call, fault: Fault) -> Text {
  network = tightest.network
  timeout = tightest.values[call.timeout]
  helper = network.names[call.helper]
  subject = "{network.names[caller]}'s call to {helper}"
  start = "{subject} has a timeout of {in_ms(timeout)} ({describe_pin(network, call.timeout)})"
  match fault {
    :uncountable => line("{subject} would take {in_ms(too_long)}.")
    :below_floor => {
      floor = network.floor_of(call.helper)
      line("{start}, which is below {helper}'s measured floor of {in_ms(floor)}.")
    }
    :below_work => line("{start}, which can't cover {helper}'s work.")
      + describe_chain(tightest, call.helper, timeout)
  }
}

fn describe_chain(tightest: Tightest, top: Size, limit: Amount) -> Text {
  var cells = List<List<Text>>()
  for Row { wait, depth, subject } in chain_beneath(tightest, top, limit) {
    cells.push(["", in_ms(wait), "  ".repeat(depth) + describe_subject(tightest, subject)])
  }

  unicode.format_table(cells, [:left, :right])
}

fn describe_subject(tightest: Tightest, subject: Subject) -> Text {
  network = tightest.network
  match subject {
    :operation(operation) => "{network.names[operation]}, at its tightest"
    :own_work => "its own work"
    :parallel => "in parallel"
    :sequence => "in sequence"
    :pinned_call(call) => describe_call(tightest, call, describe_pin(network, call.timeout))
    :unpinned_call(call, greatest) => {
      is_rounded = tightest.time_for(greatest) < tightest.values[call.timeout]
      rounding = if is_rounded { ", rounded up to whole seconds" } else { "" }
      describe_call(tightest, call, describe_need_of(network, call, greatest) + rounding)
    }
    :further_need(call, need) => "which also has to cover {describe_need_of(network, call, need)}"
  }
}

// `reason` says why the timeout is no shorter.
fn describe_call(tightest: Tightest, call: Call, reason: Str) -> Text {
  network = tightest.network
  var text = "calls {network.names[call.helper]} with a timeout of "
    + "{in_ms(tightest.values[call.timeout])} ({reason})"
  retries = tightest.values[call.retries]
  if retries > 0 {
    count = retries.with_noun("retry", "retries")
    text.add(", {count} ({describe_kept_retries(network, call.retries)})")
  }

  pauses = call.pauses.total(retries)
  if pauses > 0 { text.add(" and {in_ms(pauses)} of pauses") }
  text
}

// Names the key to split too, if the need comes from another call's helper.
fn describe_need_of(network: Network, call: Call, need: Need) -> Text {
  described = network.describe_need(need)
  if need == :floor_of(call.helper) or need == :work_of(call.helper) { return described }
  number = network.numbers[call.timeout] else panic("only a key can be shared")
  "{described}, which shares {number.place.describe()}"
}

fn describe_pin(network: Network, setting: Size) -> Text {
  number = network.numbers[setting] else return "fixed in the map"
  "{number.place.describe()} is pinned"
}

// Why even the tightest settings have some of these retries.
fn describe_kept_retries(network: Network, setting: Size) -> Text {
  if network.plan.settings[setting].is_pinned { return describe_pin(network, setting) }
  number = network.numbers[setting] else panic("a fixed number is pinned")
  "the minimum for {number.place.describe()}"
}
