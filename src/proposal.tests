import ./problem { Problem }

const calls = `{"entry": "shop", "deadline_ms": DEADLINE, "services": {"bank": {},`
  + `"shop": {"settings": "shop.yaml", "steps": [`
  + `{"call": "pay", "timeout": "pay.timeout", "attempts": "pay.attempts"}]},`
  + `"pay": {"settings": "pay.toml", "own_ms": 10, "in_seconds": ["timeout"], "steps": [`
  + `{"call": "bank", "timeout": "timeout", "retries": "retries", "pause": 20}]}}}`

fn proposed(texts: Map<Text, Text>, deadline: Int) -> Proposal {
  map = CallMap.parse(calls.replace("DEADLINE", "{deadline}"))
  propose(map, texts, Map.of_pairs([(:all_of("pay"), 100), (:all_of("bank"), 50)]))
}

fn texts_of(pay_s: Int, attempts: Int, bank_s: Int, retries: Int) -> Map<Text, Text> {
  Map.of_pairs([
    ("shop.yaml", "pay:\n  timeout: {pay_s}s  # {pay_s}\n  attempts: {attempts}\n"),
    ("pay.toml", "timeout = {bank_s}.0\r\nretries = {retries}\r\n"),
  ])
}

test "only the files that have to change are proposed" {
  expect proposed(texts_of(9, 2, 1, 1), 5000).new_texts
    == Map.of_pairs([("shop.yaml", "pay:\n  timeout: 2500ms  # 9\n  attempts: 2\n")])
}

test "a chain that can't fit is explained" {
  expect proposed(texts_of(9, 2, 1, 1), 99) fails CannotFit { .. }
}

test "a change that would reach a setting outside the map is refused" {
  var texts = texts_of(9, 2, 1, 1)
  texts["shop.yaml"] = "pay: &d\n  timeout: 5s\n  attempts: 1\nreports:\n  <<: *d\n"
  expect proposed(texts, 3000) fails Problem {
    message: "shop.yaml: changing pay.timeout from 5s to 3s would change reports too, so give that a value of its own, or pin pay.timeout",
  }

  // It's no obstacle while it stays as it is.
  (was, now) = each(("9.0", "4.99"), ("9", "4"))
  texts["pay.toml"] = "timeout = {was}\nretries = 0\n"
  expect proposed(texts, 5000).new_texts
    == Map.of_pairs([("pay.toml", "timeout = {now}\nretries = 0\n")])
}

type Count = Int where 1 <= it <= 9
type Deadline = Int where 100 <= it <= 20_000

test "what has been fitted isn't changed again" (
  pay_s: Count,
  attempts: Count,
  bank_s: Count,
  retries: Count,
  deadline: Deadline,
) {
  var texts = texts_of(pay_s, attempts, bank_s, retries)
  for path, text in proposed(texts, deadline).new_texts { texts[path] = text }
  expect proposed(texts, deadline).new_texts.is_empty()
}

fn refusal(path: Str, text: Str) -> Text {
  _ = parse_file(path, text) catch Problem { message } { return message }
  "accepted"
}

test "a file that can't be parsed is named" {
  expect refusal("a.xml", "").starts_with("a.xml: a settings file's name has to end in .json")
  expect refusal("a.json", "\{\n\"a\": \"")
    == "a.json: this quote is never closed, on line 2, column 6"
  expect refusal("a.json", "[".repeat(100_000)) == "a.json: the value is nested too deeply"
}
