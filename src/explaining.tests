import random
import ./call_map { CallMap }
import ./fitting { fit }
import ./floors { Rows }
import ./samples { network_of, network_under }
import ./settings_file { SettingsFile }

const pay = `"pay": {"settings": "all.env", "own_ms": 30, "pinned": ["TRIES"], "steps": [`
  + `{"call": "bank", "timeout": "BANK", "attempts": "TRIES", "pause": 100}]},`

const helpers = pay + `"stock": {}, "bank": {}`
const settings = "STOCK=900\nPAY=150\nBANK=900\nTRIES=3\n"

fn explained(shop: Str, deadline: Int) -> List<Text> {
  explain(
    network_of(`"shop": {"settings": "all.env", ` + shop + "}," + helpers, settings, deadline)
  )
}

const side_by_side = `"own_ms": 5, "steps": [{"parallel": [`
  + `{"sequence": [{"call": "stock", "timeout": "STOCK"}, {"call": "stock", "timeout": 120}]},`
  + `{"call": "pay", "timeout": "PAY"}]}]`

test "a missed deadline is followed down the chain, leaving out a branch that fits" {
  expect explained(side_by_side, 385) == []
  expect explained(side_by_side, 225) == [
    """
      shop can't meet its deadline of 225 ms.
        385 ms  shop, at its tightest
          5 ms    its own work
        380 ms    in parallel
        380 ms      calls pay with a timeout of 380 ms (the work of pay)
        380 ms  pay, at its tightest
         30 ms    its own work
        350 ms    calls bank with a timeout of 50 ms (the measured floor of bank), 2 retries (TRIES in all.env is pinned) and 200 ms of pauses

      """,
  ]
}

test "every branch that can't fit is shown" {
  expect explained(side_by_side, 224)[0].lines()[4..8] == [
    "  220 ms      in sequence",
    "  100 ms        calls stock with a timeout of 100 ms (the measured floor of stock)",
    "  120 ms        calls stock with a timeout of 120 ms (fixed in the map)",
    "  380 ms      calls pay with a timeout of 380 ms (the work of pay)",
  ]
}

test "a chain that can't fit isn't hidden by a slower one behind the same timeout" {
  services = `"shop": {"settings": "all.env", "steps": [{"parallel": [`
    + `{"call": "pay", "timeout": "T"}, {"call": "stock", "timeout": "T"}]}]},`
    + `"pay": {"own_ms": 900}, "stock": {"steps": [{"call": "bank", "timeout": 800}]}, "bank": {}`
  expect explain(network_of(services, "T=5s", 150)) == [
    """
      shop can't meet its deadline of 150 ms.
        900 ms  shop, at its tightest
        900 ms    in parallel
        900 ms      calls pay with a timeout of 900 ms (the work of pay)
        200 ms        which also has to cover the measured floor of pay
        800 ms        which also has to cover the work of stock, which shares T in all.env
        900 ms      calls stock with a timeout of 900 ms (the work of pay, which shares T in all.env)
        900 ms  pay, at its tightest
        900 ms    its own work
        800 ms  stock, at its tightest
        800 ms    calls bank with a timeout of 800 ms (fixed in the map)

      """,
  ]
}

test "a pinned timeout that's too short is explained once, however many calls use it" {
  call = `{"call": "pay", "timeout": "PAY"}`
  paragraphs = explained(`"pinned": ["PAY"], "steps": [` + "{call}, {call}]", 1000)
  start = "shop's call to pay has a timeout of 150 ms (PAY in all.env is pinned), which"
  expect paragraphs.map(paragraph => copy paragraph.lines()[0])
    == ["{start} is below pay's measured floor of 200 ms.", "{start} can't cover pay's work."]
  expect paragraphs[1].contains("380 ms  pay, at its tightest")
}

test "retries are put down to a minimum, unless their count is pinned or fixed" {
  (count, minimum, pinned, ending) = each(
    (`"TRIES"`, 1, "", "1 retry (the minimum for TRIES in all.env)"),
    (`"TRIES"`, 9, "", "2 retries (the minimum for TRIES in all.env)"),
    (`"TRIES"`, 1, `"TRIES"`, "2 retries (TRIES in all.env is pinned)"),
    ("3", 1, "", "2 retries (fixed in the map)"),
    ("2", 9, "", "1 retry (fixed in the map)"),
  )
  services = `"stock": {}, "shop": {"settings": "all.env", "pinned": [`
    + pinned
    + `], "steps": [{"call": "stock", "timeout": "STOCK", "attempts": `
    + "{count}, \"min_retries\": {minimum}}]}"
  expect explain(network_of(services, settings, 199))[0].lines()[2].ends_with(ending)
}

test "a minimum that a pinned timeout can't cover is explained" {
  services = `"shop": {"steps": [{"call": "pay", "timeout": 200}]}, "stock": {},`
    + `"pay": {"settings": "all.env", "steps": [`
    + `{"call": "stock", "timeout": "STOCK", "retries": "TRIES", "min_retries": 2}]}`
  expect explain(network_of(services, settings)) == [
    """
      shop's call to pay has a timeout of 200 ms (fixed in the map), which can't cover pay's work.
        300 ms  pay, at its tightest
        300 ms    calls stock with a timeout of 100 ms (the measured floor of stock), 2 retries (the minimum for TRIES in all.env)

      """,
  ]
}

test "each missed deadline is explained in the listed order, before anything else" {
  entries = `"entries": [{"service": "pay", "deadline_ms": 379},`
    + `{"service": "bank", "deadline_ms": 1}, {"service": "shop", "deadline_ms": 98}]`
  services = `"shop": {"steps": [{"call": "stock", "timeout": 99}]},` + helpers
  paragraphs = explain(network_under(entries, services, settings))
  expect paragraphs.map(paragraph => copy paragraph.lines()[0]) == [
    "pay can't meet its deadline of 379 ms.",
    "shop can't meet its deadline of 98 ms.",
    "shop's call to stock has a timeout of 99 ms (fixed in the map), which is below stock's measured floor of 100 ms.",
  ]
}

test "two entries that are shown alike each have a paragraph" {
  entries = `"entries": [{"service": "pay/refund", "deadline_ms": 1},`
    + `{"service": "pay", "operation": "refund", "deadline_ms": 1}]`
  services = `"pay/refund": {"own_ms": 2}, "pay": {"operations": {"refund": {"own_ms": 2}}}`
  expect explain(network_under(entries, services, "")).size == 2
}

test "a wait that overflows is explained, even where the entry doesn't lead to it" {
  unused = `"shop": {}, "bank": {},`
    + `"pay": {"steps": [{"call": "bank", "timeout": 60, "retries": 9223372036854775807}]}`
  expect explain(network_of(unused, ""))
    == ["pay's call to bank would take longer than can be counted.\n"]
}

// The shop waits for pay with T, which is in whole seconds.
fn explained_in_seconds(pay_fields: Str, deadline: Int, pinned: Str = "") -> Text {
  services = `"shop": {"settings": "all.env", "in_seconds": ["T"], "pinned": [PINNED],`
    + `"steps": [{"call": "pay", "timeout": "T"}]}, "pay": {PAY}, "stock": {}, "bank": {}`
  network =
    network_of(services.replace("PINNED", pinned).replace("PAY", pay_fields), "T=5", deadline)
  explain(network).join("")
}

test "rounding is named only where it makes a timeout longer" {
  (own_ms, pinned, ending) = each(
    (1999, "", "2,000 ms (the work of pay, rounded up to whole seconds)"),
    (2000, "", "2,000 ms (the work of pay)"),
    (1999, `"T"`, "5,000 ms (T in all.env is pinned)"),
  )
  expect explained_in_seconds("\"own_ms\": {own_ms}", 1500, pinned).lines()[2].ends_with(ending)
}

test "a shared key is named before the rounding, and only for another helper's need" {
  services = `"shop": {"settings": "all.env", "in_seconds": ["T"], "steps": [`
    + `{"call": "stock", "timeout": "T"}, {"call": "pay", "timeout": "T"}]}, "pay": {}, "stock": {}`
  expect explain(network_of(services, "T=5", 1999))[0].lines()[2..] == [
    "  1,000 ms    calls stock with a timeout of 1,000 ms (the measured floor of pay, which shares T in all.env, rounded up to whole seconds)",
    "  1,000 ms    calls pay with a timeout of 1,000 ms (the measured floor of pay, rounded up to whole seconds)",
  ]
}

test "a timeout in whole seconds is held up by all that's above the second it has to get down to" {
  steps = `"steps": [{"parallel": [{"call": "bank", "timeout": 1900},`
    + `{"call": "stock", "timeout": 1001}, {"call": "stock", "timeout": 1000}]}]`
  expect explained_in_seconds(steps, each(1000, 1999)).lines()[3..] == [
    "  1,900 ms  pay, at its tightest",
    "  1,900 ms    in parallel",
    "  1,900 ms      calls bank with a timeout of 1,900 ms (fixed in the map)",
    "  1,001 ms      calls stock with a timeout of 1,001 ms (fixed in the map)",
  ]
}

test "a helper that's reached twice is explained for the caller that needs more off it" {
  services = `"shop": {"settings": "all.env", "steps": [{"parallel": [`
    + `{"call": "pay", "timeout": "A"}, {"call": "stock", "timeout": "B"}]}]},`
    + `"stock": {"settings": "all.env", "in_seconds": ["C"], "steps": [{"call": "pay", "timeout": "C"}]},`
    + `"pay": {"steps": [{"parallel": [{"call": "bank", "timeout": 1950}, {"call": "bank", "timeout": 1100}]}]},`
    + `"bank": {}`
  explanation = explain(network_of(services, "A=1\nB=1\nC=1", 1900))[0]
  expect explanation.count("a timeout of 1,100 ms") == 1
}

type Timeout = Int where 1 <= it <= 700
type Retries = Int where 0 <= it <= 2
data Drawn { timeout: Timeout, retries: Retries, pins_timeout: Bool, pins_retries: Bool }

test "there's an explanation exactly when nothing fits" (calls: [Drawn; 3], deadline: Timeout) {
  var text = "", steps = List<Text>()
  for at, helper in ["stock", "pay", "bank"] {
    drawn = calls[at]
    text.add("T{at}={drawn.timeout}\nR{at}={drawn.retries}\n")
    timeout = if drawn.pins_timeout { "{drawn.timeout}" } else { "\"T{at}\"" }
    retries = if drawn.pins_retries { "{drawn.retries}" } else { "\"R{at}\"" }
    steps.push("\{\"call\": \"{helper}\", \"timeout\": {timeout}, \"retries\": {retries}}")
  }

  network = network_of(
    `"shop": {"settings": "all.env", "steps": [`
      + "{steps[0]}, {steps[1]}]},"
      + `"pay": {"settings": "all.env", "own_ms": 30, "steps": [`
      + "{steps[2]}]},"
      + `"stock": {}, "bank": {}`,
    text,
    deadline * 3,
  )
  expect explain(network).is_empty() == (fit(network.plan) is not none)
}

// Two levels of helpers, with a timeout that's shared on each.
const two_levels = `
  {"entry": "shop", "deadline_ms": DEADLINE, "services": {
    "shop": {"settings": "all.env", "in_seconds": [SECONDS], "steps": [
      {"call": "pay", "timeout": "A"},
      {"parallel": [{"call": "stock", "timeout": "A"}, {"call": "tax", "timeout": "B"}]}]},
    "pay": {"settings": "all.env", "own_ms": <pay>, "steps": [{"call": "bank", "timeout": "B"}]},
    "stock": {"settings": "all.env", "own_ms": <stock>, "steps": [
      {"call": "bank", "timeout": "C"}]},
    "bank": {"own_ms": <bank>},
    "tax": {"own_ms": <tax>}}}
  `

// Three levels of calls, in which any timeout may be pinned. B is shared, and A and E have a retry.
const three_levels = `
  {"entry": "shop", "deadline_ms": DEADLINE, "services": {
    "shop": {"settings": "all.env", "pinned": [PINS], "steps": [
      {"call": "pay", "timeout": "A", "retries": 1, "pause": 10},
      {"parallel": [{"call": "stock", "timeout": "C"}, {"call": "tax", "timeout": "B"}]}]},
    "pay": {"settings": "all.env", "own_ms": <pay>, "steps": [
      {"parallel": [{"call": "bank", "timeout": "B"}, {"call": "tax", "timeout": "D"}]}]},
    "stock": {"settings": "all.env", "own_ms": <stock>, "steps": [
      {"call": "bank", "timeout": "E", "retries": 1}]},
    "tax": {"settings": "all.env", "own_ms": <tax>, "steps": [{"call": "bank", "timeout": "F"}]},
    "bank": {"own_ms": <bank>}}}
  `

const called: List<Text> = ["pay", "stock", "bank", "tax"]
const timeouts: List<Text> = ["A", "B", "C", "D", "E", "F"]

// One of those maps, and what goes in its blanks.
data System {
  map: Text,
  causes: Map<Text, Amount>,  // The times for "floor of pay", "work of pay" and so on.
  pins: Map<Text, Amount> = Map(),
  in_seconds: Text = "",
}

fn System.network(self, deadline: Int) -> Network {
  var text = @map.replace("DEADLINE", "{deadline}").replace("SECONDS", @in_seconds)
  text = text.replace("PINS", @pins.map((key, _) => "\"{key}\"").join(","))
  for name in called {
    text = text.replace("<{name}>", "{@causes["work of {name}"]}")
  }

  file = timeouts.map(key => "{key}={@pins.get(key) else 1}").join("\n")
  Network.of(
    CallMap.parse(text),
    Map.of_pairs([("all.env", SettingsFile.parse(file, :env))]),
    Map.of(called, name => (Rows.all_of(name), @causes["floor of {name}"])),
  )
}

fn System.can_fit(self, deadline: Int) -> Bool { fit(@network(deadline).plan) is not none }

fn System.explanation(self, deadline: Int) -> Text { explain(@network(deadline)).join("") }

// Lowers each floor and work that the explanation names to `least`, and unpins each pin that it
// names.
fn System.mended(self, deadline: Int, least: Amount = 0) -> System {
  explanation = @explanation(deadline)
  var system = copy self
  for name in called {
    for (cause, wording) in [("floor of {name}", "measured floor"), ("work of {name}", "work")] {
      if explanation.contains(cause) or explanation.contains("{name}'s {wording}") {
        system.causes[cause] = least
      }
    }
  }

  system.pins.retain((key, _) => not explanation.contains("{key} in all.env is pinned"))
  system
}

fn draw_causes(edit rng: random.Rng, longest: Int) -> Map<Text, Amount> {
  var causes = Map<Text, Amount>()
  for name in called {
    causes["floor of {name}"] = 1 + rng.below(longest)
    causes["work of {name}"] = 1 + rng.below(longest)
  }

  causes
}

test "it fits once all that was explained is mended" (times: [[Timeout; 2]; 4], deadline: Timeout) {
  var system = System { map: two_levels, causes: Map() }
  for at, name in called {
    system.causes["floor of {name}"] = times[at][0]
    system.causes["work of {name}"] = times[at][1]
  }

  expect system.mended(deadline * 2).can_fit(deadline * 2)
}

test "it fits once all that was explained is mended, with whole seconds too" (seed: u64) {
  in_seconds = each(`"A"`, `"B"`, `"C"`, `"A", "B", "C"`)
  var rng = random.new(seed)
  system = System { map: two_levels, causes: draw_causes(edit rng, 4000), in_seconds }

  // No mending takes whole seconds below 1, so a deadline that needs a fraction is out of reach.
  all_mended = System { ..system, causes: Map.of(system.causes.keys(), cause => (cause, 1)) }
  for deadline in 100..16_000 by 900 {
    expect system.mended(deadline, least: 1).can_fit(deadline) == all_mended.can_fit(deadline)
  }
}

test "it fits once all that was explained is mended or unpinned" (seed: u64) {
  var rng = random.new(seed)
  var system = System { map: three_levels, causes: draw_causes(edit rng, 500) }
  for key in timeouts {
    if rng.below(2) == 0 { system.pins[key] = 100 + rng.below(3000) }
  }

  for deadline in 100..9000 by 700 { expect system.mended(deadline).can_fit(deadline) }
}

test "only pins are blamed if lowering them is enough" (seed: u64) {
  var rng = random.new(seed)
  inner: List<(Text, Amount)> = [("D", 1200), ("E", 700), ("F", 600)]
  outer: List<(Text, Amount)> = [("A", 5000), ("B", 1100), ("C", 3000)]
  unpinned = System { map: three_levels, causes: draw_causes(edit rng, 500) }
  inner_pinned = System { ..unpinned, pins: Map.of_pairs(inner) }
  all_pinned = System { ..unpinned, pins: Map.of_pairs(inner + outer) }
  for deadline in 100..9000 by 700 {
    explanation = all_pinned.explanation(deadline)
    expect explanation.contains("which also") == (not inner_pinned.can_fit(deadline))
    if unpinned.can_fit(deadline) {
      expect not explanation.contains("floor") and not explanation.contains("work of bank")
    }
  }
}

test "a floor is shown under a pin just when the deadline leaves too little for it" {
  pin = `{"call": "pay", "timeout": 5000}`
  (fields, least_deadline) = each(
    ("\"steps\": [{pin}]", 200),
    ("\"own_ms\": 50, \"steps\": [{pin}, {pin}]", 450),
    (`"steps": [{"call": "pay", "timeout": 5000, "retries": 2, "pause": 10}]`, 620),
    (`"steps": [{"parallel": [{"call": "bank", "timeout": 9000}, ` + "{pin}]}]", 200),
    (`"steps": [{"call": "stock", "timeout": "T", "retries": 1}]`, 2200),
    (`"in_seconds": ["T"], "steps": [{"call": "stock", "timeout": "T"}]`, 2000),
    (`"in_seconds": ["T"], "pinned": ["T"], "steps": [{"call": "stock", "timeout": "T"}]`, 2000),
  )
  services = `"shop": {"settings": "all.env", FIELDS}, "pay": {}, "bank": {},`.replace(
    "FIELDS",
    fields,
  )
    + `"stock": {"own_ms": 900, "steps": [`
    + "{pin}]}"
  for deadline in [least_deadline - 1, least_deadline] {
    explanation = explain(network_of(services, "T=9", deadline))[0]
    expect explanation.contains("floor of pay") == (deadline < least_deadline)
  }
}
