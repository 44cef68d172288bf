test "durations are read as whole milliseconds" {
  expect read_duration("1_500", false) == 1500
  expect read_duration("250ms", true) == 250
  expect read_duration("1.5 s", false) == 1500
  expect read_duration("2m", false) == 120_000
  expect read_duration("0.2500", true) == 250
  expect read_duration("9223372036854775807", false) == Int.max_value()
}

test "anything doubtful is refused" {
  text = each(
    "",
    "-1",
    "0500",
    "1.",
    ".5s",
    "0.5",
    "1.0001s",
    "1.2.3",
    "5h",
    "1e3",
    "$\{T}",
    "é",
    "9223372036854775808",
    "9223372036854776s",
  )
  expect read_duration(text, false) is none
  expect read_count(text) is none
}

test "a count has no unit or fraction" {
  expect read_count("3") == 3 and read_count("0") == 0
  expect read_count(each("3s", "3.0")) is none
}

test "a new value follows the old one's notation" {
  expect write_duration(1750, "5000", false) == "1750"
  expect write_duration(1750, "5000.0", false) == "1750.0"
  expect write_duration(2000, "5", true) == "2"
  expect write_duration(1750, "5.0", true) == "1.75"
  expect write_duration(2000, "5.5", true) == "2.0"
  expect write_duration(2000, "500 ms", false) == "2000 ms"
  expect write_duration(2000, "5s", false) == "2s"
  expect write_duration(1750, "5s", false) == "1750ms"
  expect write_duration(1750, "5s", true) == "1.75s"
  expect write_duration(1005, "2.5s", false) == "1.005s"
  expect write_duration(30_000, "1m", false) == "30s"
}

test "what's written reads back the same" (ms: Amount, in_seconds: Bool) {
  for was in ["5", "5.0", "5ms", "5 s", "0.5s", "5m", "0.5m"] {
    expect read_duration(write_duration(ms, was, in_seconds), in_seconds) == ms
  }
}
