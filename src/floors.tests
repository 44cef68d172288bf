import ./problem { Problem }

test "a floor is the slowest response, rounded up, and never 0" {
  text = "\u{feff}at, ms, service\r\n1, 80, stock\n2,120.001,stock\n3,90,stock\n\n4,7.000,bank\n5,0,cache\n"
  expect read_floors(text, slowest) == Map.of_pairs([("stock", 121), ("bank", 7), ("cache", 1)])
}

test "a percentile leaves out only the responses beyond it" {
  var text = "service,ms\n"
  for time in reverse 1..=200 { text.add("stock,{time}\n") }
  expect read_floors(text, 99_000).get("stock") == 198
  expect read_floors(text, 99_001).get("stock") == 199
  expect read_floors(text, 1).get("stock") == 1
}

test "bad measurements are refused" {
  cell = each("", "-5", "1e3", "5ms", "5.", "1.2.3", "9223372036854775807.5")
  expect read_floors("service,ms\nstock,{cell}", slowest) fails Problem {
    message: "line 2: '{cell}' isn't a number of milliseconds",
  }

  expect read_floors("service,seconds\n", slowest) fails Problem {
    message: "the first line has no column named 'ms'",
  }

  expect read_floors(each("", "service,ms\nstock"), slowest) fails Problem { .. }
}
