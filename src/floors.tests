import ./problem { Problem }

test "a floor is the slowest response, rounded up, and never 0" {
  text = "\u{feff}at, ms, service\r\n1, 80, stock\n2,120.001,stock\n3,90,stock\n\n4,7.000,bank\n5,0,cache\n"
  expect read_floors(text, slowest) == Map.of_pairs([
    (Rows.all_of("stock"), 121),
    (Rows.naming("stock", ""), 121),
    (Rows.all_of("bank"), 7),
    (Rows.naming("bank", ""), 7),
    (Rows.all_of("cache"), 1),
    (Rows.naming("cache", ""), 1),
  ])
}

test "a percentile leaves out only the responses beyond it" {
  var text = "service,ms\n"
  for time in reverse 1..=200 { text.add("stock,{time}\n") }
  expect read_floors(text, 99_000).get(:all_of("stock")) == 198
  expect read_floors(text, 99_001).get(:all_of("stock")) == 199
  expect read_floors(text, 1001).get(:all_of("stock")) == 3
}

test "bad measurements are refused" {
  cell = each("", "-5", "1e3", "5ms", "5.", "1.2.3", "9223372036854775807.5")
  expect read_floors("service,ms\nstock,{cell}", slowest) fails Problem {
    message: "line 2: '{cell}' isn't a number of milliseconds",
  }

  expect read_floors("service,seconds\n", slowest) fails Problem {
    message: "the first line has no column named 'ms'",
  }

  expect read_floors(each("", "service,ms\nstock"), slowest) fails Problem { .. }
}

type Measured = stock | pay
type Tenths = Int where 0 <= it <= 50  // So few that responses often tie.

test "a floor is the least that covers its own service's share" (
  rows: List<(Measured, Tenths)>,
  percentile: Percentile,
) {
  lines = rows.map(((service, tenths)) => "{service.name},{tenths / 10}.{tenths % 10}\n")
  floors = read_floors("service,ms\n" + lines.join(""), percentile)
  for service in Measured.all {
    own = rows.filter(row => row.0 == service)
    var least = 1
    while own.count(row => row.1 <= least * 10) * 100_000 < own.size * percentile { least += 1 }
    expect if own.is_empty() {
      not floors.has(:all_of(service.name))
    } else {
      floors.get(:all_of(service.name)) == least
    }
  }
}

type Named = look | save | nothing

test "an operation's floor is from its own rows, or else from those that name none" (
  rows: List<(Measured, Named, u8)>,
  percentile: Percentile,
) {
  lines = rows.map(((service, named, ms)) => "{service.name}, {named.name} ,{ms}\n")
  floors =
    read_floors("service, operation,ms\n" + lines.join("").replace("nothing", ""), percentile)
  of_pay = rows.filter(row => row.0 == :pay)
  source: Named = if of_pay.any(row => row.1 == :look) { :look } else { :nothing }
  (name, used) = each(
    (Name { service: "pay" }, of_pay),
    (Name { service: "pay", operation: "look" }, of_pay.filter(row => row.1 == source)),
  )
  var least = 1
  while used.count(row => row.2 <= least) * 100_000 < used.size * percentile { least += 1 }
  expect find_floor(floors, name) == if used.is_empty() { none } else { least }
}
