import ./problem { Problem }

fn with_step(step: Str) -> CallMap {
  CallMap.parse(
    `{"entry": "a", "deadline_ms": 900, "services": {"a": {"steps": [STEP]}}}`.replace("STEP", step)
  )
}

test "a whole map is read" {
  map = CallMap.parse(
    `{"entry": "a", "deadline_ms": 900, "floor_percentile": 99.9, "services": {`
      + "// a comment\n"
      + `"a": {"settings": "a.env", "own_ms": 5, "pinned": ["T"], "in_seconds": ["P"]}, "b": {}}}`
  )
  expect map == CallMap {
    entries: [MappedEntry { name: Name { service: "a" }, deadline: 900 }],
    percentile: 99_900,
    operations: [
      Operation {
        name: Name { service: "a" },
        file: "a.env",
        own_time: 5,
        pinned: ["T"],
        in_seconds: ["P"],
        steps: [],
      },
      Operation {
        name: Name { service: "b" },
        file: none,
        own_time: 0,
        pinned: [],
        in_seconds: [],
        steps: [],
      },
    ],
  }
}

fn percentile_of(number: Str) -> Percentile {
  text = `{"entry": "a", "deadline_ms": 900, "floor_percentile": N, "services": {"a": {}}}`
  CallMap.parse(text.replace("N", number)).percentile
}

test "a percentile has to be above 1, however it's written" {
  for number in ["1", "1.000", "0.9999", "99e-2", "0.001", "0", "-5", `"0.9900000000000000"`] {
    expect percentile_of(number) fails Problem {
      message: "floor_percentile: must be above 1, since it's a percentage such as 99",
    }
  }

  expect percentile_of("1.001") == 1001 and percentile_of("100") == slowest
  expect percentile_of(each("1.0001", "100.001", `"99"`)) fails Problem { .. }
}

test "steps nest, and a call's numbers are keys or fixed" {
  map = with_step(
    `{"parallel": [{"sequence": [{"call": "b", "timeout": "T", "attempts": 3, "min_retries": 1, "pause": "P", "backoff": 1.5, "max_pause": 80}]}]}`
  )
  call = MappedCall {
    helper: Name { service: "b" },
    timeout: :key("T"),
    retries: :fixed(3),
    counts_first_attempt: true,
    min_retries: 1,
    pause: :key("P"),
    growth: 150,
    max_pause: :fixed(80),
  }

  expect map.percentile == slowest
  expect map.operations[0].steps == [:parallel([:sequence([:call(call)])])]
}

fn refusal(step: Str) -> Text {
  _ = with_step(step) catch Problem { message } { return message }
  "accepted"
}

test "a mistake in a step is refused with its place" {
  expect refusal(`{"call": "b"}`) == "services.a.steps[0]: needs a timeout"
  expect refusal("\n\n,").starts_with("line 3: ")
  expect refusal(`{"call": "b", "timeout": -1}`).contains("steps[0].timeout")
  expect refusal(`{"call": "b", "timeout": 1, "retrys": 2}`).contains("retrys")
  expect refusal(`{"call": "b", "timeout": 1, "backoff": 0.5}`).contains("backoff")
  expect refusal(`{"call": "b", "timeout": 1, "retries": 1, "attempts": 2}`).contains("both")
  expect refusal(`{"sequence": [], "parallel": []}`).contains("parallel")
}

test "a minimum has to be a whole number of 0 or more" {
  value = each("-1", "1.5", `"1"`, `"R"`, `"9007199254740993"`, "true", "[1]")
  step = `{"call": "b", "timeout": 1, "retries": "R", "min_retries": N}`.replace("N", value)
  expect refusal(step).starts_with("services.a.steps[0].min_retries: must be")
}

test "a minimum needs retries or attempts, unless it's null" {
  step = `{"call": "b", "timeout": 1, "min_retries": N}`
  expect refusal(step.replace("N", each("0", "1")))
    == "services.a.steps[0].min_retries: can't be given without retries or attempts"
  expect with_step(step.replace("N", "null")) == with_step(`{"call": "b", "timeout": 1}`)
}

test "a mistake in the entries is refused with its place" {
  beside = "entries: can't be given beside entry or deadline_ms"
  (fields, message) = each(
    (`"entries": [FIRST], "entry": "a"`, beside),
    (`"entries": [FIRST], "deadline_ms": 9`, beside),
    (`"entries": []`, "entries: can't be empty"),
    (`"entries": [FIRST, {"service": "a", "deadline_ms": 5}]`, "entries: a is listed twice"),
    (`"entries": [{"service": "a"}]`, "entries[0].deadline_ms: is needed"),
    (
      `"entries": [{"service": "a", "deadline": 5}]`,
      "entries[0].deadline: isn't allowed here. Did you mean deadline_ms?",
    ),
  )
  entries = fields.replace("FIRST", `{"service": "a", "deadline_ms": 9}`)
  expect CallMap.parse(`{"services": {"a": {}}, ` + entries + "}") fails Problem {
    message: "{message}",
  }
}

fn with_service(fields: Str) -> CallMap {
  CallMap.parse(
    `{"entry": "a", "deadline_ms": 900, "services": {"a": {FIELDS}}}`.replace("FIELDS", fields)
  )
}

test "operations have their own work, and share the rest of their service" {
  map = with_service(
    `"settings": "a.env", "pinned": ["T"], "in_seconds": ["P"], "operations": {`
      + `"look": {}, "save": {"own_ms": 5, "steps": [{"parallel": []}]}}`
  )
  look = Operation {
    name: Name { service: "a", operation: "look" },
    file: "a.env",
    own_time: 0,
    pinned: ["T"],
    in_seconds: ["P"],
    steps: [],
  }

  name = Name { service: "a", operation: "save" }
  expect map.operations == [look, Operation { ..look, name, own_time: 5, steps: [:parallel([])] }]
}

test "a mistake in the operations is refused with its place" {
  (fields, ending) = each(
    (`"operations": {"x": {}}, "own_ms": 0`, ": can't be given beside own_ms or steps"),
    (`"operations": {"x": {}}, "steps": []`, ": can't be given beside own_ms or steps"),
    (`"operations": {}`, ": can't be empty"),
    (`"operations": {"": {}}`, ": can't have an operation with an empty name"),
    (`"operations": {"x": {"pinned": []}}`, ".x.pinned: isn't allowed here"),
    (`"operations": {"x": 5}`, ".x: must be an object"),
  )
  expect with_service(fields) fails Problem { message: "services.a.operations{ending}" }
}
