import ./problem { Problem }
import ./samples { network_of, network_under }

const settings = "A=500\nB=2s\nTRIES=3\nPAUSE=10\n"

fn setting_for(network: Network, key: Str) -> Setting {
  at = network.numbers.find_where(number => number?.place.key == key) else panic("it's in use")
  network.plan.settings[at]
}

test "keys and fixed numbers both count toward the worst wait" {
  network = network_of(
    `"shop": {"settings": "all.env", "own_ms": 7, "steps": [`
      + `{"call": "pay", "timeout": "B", "attempts": "TRIES", "pause": "PAUSE", "backoff": 3, "max_pause": 25},`
      + `{"parallel": [{"call": "bank", "timeout": 60, "retries": 1}, {"call": "bank", "timeout": 90}]}]},`
      + `"pay": {"settings": "all.env", "pinned": ["A"], "steps": [{"call": "bank", "timeout": "A"}]},`
      + `"bank": {}`,
    settings,
  )
  expect network.plan.worst_wait(network.plan.entries[0], network.plan.current_values())
    == 7 + 3 * 2000 + 10 + 25 + 120
  expect setting_for(network, "TRIES") == Setting { kind: :retries, current: 2 }
  expect setting_for(network, "A")
    == Setting { kind: :timeout, current: 500, floor: 50, is_pinned: true, helpers: [2] }
  for at, number in network.numbers {
    if number is none { expect network.plan.settings[at].is_pinned }
  }
}

test "a shared timeout has to suit every helper that it's used for" {
  network = network_of(
    `"shop": {"settings": "all.env", "steps": [`
      + `{"call": "pay", "timeout": "A"}, {"call": "stock", "timeout": "A"}]},`
      + `"pay": {}, "stock": {}`,
    settings,
  )
  expect setting_for(network, "A")
    == Setting { kind: :timeout, current: 500, floor: 200, helpers: [1, 2] }
}

test "a shared count has the largest of its calls' minimums" {
  steps = each([2, 1, 0], [0, 2, 1], [1, 0, 2]).map(
    minimum => `{"call": "pay", "timeout": "A", "attempts": "TRIES", "min_retries": ` + "{minimum}}"
  )
  shop = `"shop": {"settings": "all.env", "steps": [STEPS]}`.replace("STEPS", steps.join(","))
  expect setting_for(network_of(shop + `, "pay": {}`, settings), "TRIES")
    == Setting { kind: :retries, current: 2, min_retries: 2 }
}

fn refusal(services: Str, text: Str = settings) -> Text {
  _ = network_of(services, text) catch Problem(e) { return e.message }
  "accepted"
}

fn calling(caller: Str, helper: Str, timeout: Str) -> Text {
  `"CALLER": {"settings": "all.env", "steps": [{"call": "HELPER", "timeout": TIMEOUT}]}`
    .replace("CALLER", caller)
    .replace("HELPER", helper)
    .replace("TIMEOUT", timeout)
}

test "a service that's missing or was never measured is refused" {
  expect refusal(`"pay": {}`) == "the map's services don't include shop"
  expect refusal(calling("shop", "pay", "5")) == "the map's services don't include pay"
  expect refusal(calling("shop", "tax", "5") + `, "tax": {}`)
    == "there are no response times for tax, which shop calls"
  expect refusal(calling("shop", "pay", "0") + `, "pay": {}`)
    == "the map gives shop a timeout of 0, which many clients take to mean no timeout at all"
}

test "a timeout that would have to cover itself is refused" {
  expect refusal([calling("shop", "pay", "5"), calling("pay", "pay", "5")].join(","))
    == "the map's calls go round in a circle: pay > pay"
  expect refusal(
    [calling("shop", "pay", "5"), calling("pay", "bank", "5"), calling("bank", "pay", "5")].join(
      ","
    )
  ) == "the map's calls go round in a circle: pay > bank > pay"
  expect refusal(
    [calling("shop", "pay", `"A"`), calling("pay", "bank", `"A"`), `"bank": {}`].join(",")
  ).ends_with("a call shares one with a call beneath it, through A in all.env")
}

test "a max_pause is refused just when it's 0, however it's written and whether or not it's used" {
  digit = each("0", "1")
  text = each("§", "§.0", "§ms", "'§ s'", "0.00§s", "§m").replace("§", digit)
  others = each("", `"retries": 2, "pause": 0,`, `"retries": 2, "pause": "CAP",`)
  services = `"shop": {}, "bank": {}, "pay": {"settings": "all.env", "steps": [`
    + `{"parallel": [{"call": "bank", "timeout": 60, OTHERS "max_pause": "CAP"}]}]}`
  answer = refusal(services.replace("OTHERS", others), "CAP={text}")
  expect answer.starts_with(
    if digit == "0" { "all.env: CAP gives pay's call to bank a max_pause of 0" } else { "accepted" }
  )
}

test "a call or an entry gives an operation exactly when its service has them" {
  (target, ending) = each(
    (`"pay"`, "has to name one of pay's operations"),
    (`"pay", "operation": "void"`, "names pay/void, but pay has no such operation"),
    (`"bank", "operation": "refund"`, "names bank/refund, but bank has no such operation"),
    (`"bank", "operation": ""`, "names bank/, but bank has no such operation"),
  )
  helpers = `"pay": {"operations": {"refund": {}}}, "bank": {}`
  shop = `"shop": {"steps": [{"call": TARGET, "timeout": 500}]},`.replace("TARGET", target)
  expect refusal(shop + helpers) == "a call by shop {ending}"
  entries = `"entries": [{"service": TARGET, "deadline_ms": 9}]`.replace("TARGET", target)
  expect network_under(entries, helpers, "") fails Problem { message: "an entry {ending}" }
}

test "neither the old entry nor a slash can name an operation" {
  expect refusal(`"shop": {"operations": {"buy": {}}}`)
    == "an entry has to name one of shop's operations"
  expect refusal(calling("shop", "pay/refund", "500") + `, "pay": {"operations": {"refund": {}}}`)
    == "the map's services don't include pay/refund"
}

test "circles are judged by operation" {
  (called_back, key, ending) = each(
    ("look", "B", "accepted"),
    ("look", "A", "a call shares one with a call beneath it, through A in all.env"),
    ("cancel", "B", "go round in a circle: stock/cancel > pay > stock/cancel"),
  )
  services = `"shop": {}, "bank": {}, "stock": {"settings": "all.env", "operations": {`
    + `"cancel": {"steps": [{"call": "pay", "timeout": "A"}]},`
    + `"look": {"steps": [{"call": "bank", "timeout": "KEY"}]}}},`
    + `"pay": {"steps": [{"call": "stock", "operation": "BACK", "timeout": 500}]}`
  expect refusal(services.replace("KEY", key).replace("BACK", called_back)).ends_with(ending)
}
