// Turns measured response times into the least timeout that each operation's callers may have.
import csv
import ./naming { Name }
import ./problem { problem }
import ./waits { Amount }

// In thousandths of a percent, so 99.9% is 99,900. It's above 1%, because whoever writes 0.99 or 1
// probably means 99% or 100%.
pub type Percentile = Int where one_percent < it <= slowest
pub const one_percent = 1000
pub const slowest = 100_000

// All of a service's rows, or those whose operation is the given one, which is "" for none.
pub type Rows = all_of(service: Text) | naming(service: Text, operation: Text)

// The floor of each group of rows that has any.
pub type Floors = Map<Rows, Amount>

pub spec fn floor_for(floors: Floors, name: Name) -> Amount? {
  match name.operation {
    some(own) if floors.has(:naming(name.service, own)) => floors.get(:naming(name.service, own))
    some(_) => floors.get(:naming(name.service, ""))
    none => floors.get(:all_of(name.service))
  }
}

pub fn find_floor(floors: Floors, name: Name) -> Amount? {
  claim result == floor_for(floors, name)

  operation = name.operation else return floors.get(:all_of(name.service))
  floors.get(:naming(name.service, operation)) else floors.get(:naming(name.service, ""))
}

// Reads CSV with the columns `service`, `ms` and perhaps `operation`, and one response in each row.
pub fn read_floors(text: Str, percentile: Percentile) -> Floors {
  claim succeeds == (read_samples(text) succeeds)
  claim if succeeds and read_samples(text) returns samples {
    every rows: Rows {
      match samples.get(rows) {
        some(times) => result.get(rows) is some(floor) and is_floor(floor, times, percentile)
        none => not result.has(rows)
      }
    }
  }

  var floors = Map<Rows, Amount>()
  samples = read_samples(text) catch csv.ParseError(e) { fail problem("{e}") }
  for rows, times in samples { floors[rows] = floor_of(times, percentile) }
  floors
}

// A timeout this long would have waited for at least that share of the responses.
pub spec fn covers(timeout: Int, times: [Amount], percentile: Percentile) -> Bool {
  times.count(time => time <= timeout) * 100_000 >= times.size * percentile
}

// The shortest timeout that covers the share. Many clients take 0 to mean no timeout, so no floor
// is below 1.
pub spec fn is_floor(floor: Int, times: [Amount], percentile: Percentile) -> Bool {
  floor >= 1
    and covers(floor, times, percentile)
    and (floor == 1 or not covers(floor - 1, times, percentile))
}

fn floor_of(times: [Amount], percentile: Percentile) -> Amount {
  claim is_floor(result, times, percentile)

  // Unless the map asks for a percentile, no measured response would have timed out.
  claim if percentile == slowest {
    every time in times { time <= result }
  }

  max(times.sorted()[rank(times.size, percentile) - 1], 1)
}

// How many of the fastest responses it takes to make up the percentile.
fn rank(count: Size, percentile: Percentile) -> Int {
  claim (result - 1) * slowest < count * percentile <= result * slowest

  Int((i128(count) * percentile + slowest - 1) / slowest)
}

fn read_samples(text: Str) -> Map<Rows, List<Amount>> {
  var reader = csv.named_reader(text, ','), samples = Map<Rows, List<Amount>>()
  service_column = find_column(reader.names, "service")
  time_column = find_column(reader.names, "ms")
  operation_column = reader.names.find_where(name => name.trim() == "operation")
  while reader.next() {
    cell = reader.row[time_column].trim()
    time = read_rounding_up(cell)
      else fail problem("line {reader.line}: '{cell}' isn't a number of milliseconds")
    service = reader.row[service_column].trim()
    operation = if operation_column is some(column) { reader.row[column].trim() } else { "" }
    samples.get_or_insert(:all_of(service), []).push(time)
    samples.get_or_insert(:naming(service, operation), []).push(time)
  }

  samples
}

fn find_column(names: [Text], wanted: Str) -> Size {
  names.find_where(name => name.trim() == wanted)
    else fail problem("the first line has no column named '{wanted}'")
}

fn read_rounding_up(text: Str) -> Amount? {
  (whole, after_point) = text.cut('.')
  fraction = after_point else "0"
  if fraction.is_empty() or not fraction.bytes.all(digit => digit.is_digit()) { return none }
  carry = if fraction.bytes.all(digit => digit == '0') { 0 } else { 1 }
  Amount.of(i128(try whole.parse_digits(10)) + carry)
}
