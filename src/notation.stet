// Numbers as settings files spell them, such as 500, 1_500, 250ms and 1.5s. A new value is written
// in the old one's notation, since that's what the service is known to read.
import ./waits { Amount }

// `thousandths` is none if there's no decimal point.
data Spelling { whole: Amount, thousandths: Int?, gap: Str, unit: Str }

const number_bytes = ascii_set("0123456789_.")

fn read_spelling(text: Str) -> Spelling? {
  number = text[..text.bytes.skip(0, number_bytes)]
  suffix = text[number.size..]
  unit = suffix.trim_start()
  (whole, fraction) = number.cut('.')

  // Some formats read 0500 as octal.
  if whole.starts_with("_") or (whole.size > 1 and whole.starts_with("0")) { return none }
  var thousandths: Int? = none
  if fraction is some(digits) {
    padded = digits.pad_end(3, '0')
    if digits.is_empty() or not padded.bytes[3..].all(digit => digit == '0') { return none }
    thousandths = Int(try padded[..3].parse_digits(10))
  }

  Spelling {
    whole: try Amount.of(try whole.replace("_", "").parse_digits(10)),
    thousandths,
    gap: suffix[..suffix.size - unit.size],
    unit,
  }
}

pub fn read_count(text: Str) -> Amount? {
  spelling = try read_spelling(text)
  if spelling.thousandths is none and spelling.unit.is_empty() { spelling.whole } else { none }
}

// Returns none unless it's a whole number of milliseconds. A number with no unit is in
// milliseconds, or in seconds if `in_seconds` is set.
pub fn read_duration(text: Str, in_seconds: Bool) -> Amount? {
  spelling = try read_spelling(text)
  unit_ms = match spelling.unit {
    "" => if in_seconds { 1000 } else { 1 }
    "ms" => 1
    "s" => 1000
    "m" => 60_000
    else => return none
  }

  micros = (i128(spelling.whole) * 1000 + (spelling.thousandths else 0)) * unit_ms
  if micros % 1000 == 0 { Amount.of(micros / 1000) } else { none }
}

// Writes a duration to replace `was`, which `read_duration` has accepted. Many readers of "2s" take
// no fractions, so it becomes "1750ms". Others take only seconds, so "2.5s" becomes "1.75s".
pub fn write_duration(ms: Amount, was: Str, in_seconds: Bool) -> Text {
  Spelling { thousandths, gap, unit, .. } = read_spelling(was) else panic("it was read before")
  has_point = thousandths is not none
  point = if has_point { ".0" } else { "" }
  match unit {
    "" => if in_seconds { seconds(ms, point) } else { "{ms}{point}" }
    "m" if ms % 60_000 == 0 => "{ms / 60_000}{point}{gap}m"
    "s" | "m" if ms % 1000 == 0 or has_point or in_seconds => "{seconds(ms, point)}{gap}s"
    else => "{ms}{gap}ms"
  }
}

fn seconds(ms: Amount, point_if_whole: Str) -> Text {
  if ms % 1000 == 0 { return "{ms / 1000}{point_if_whole}" }
  var text = "{ms / 1000}.{(ms % 1000).zero_pad(3)}"
  while text.ends_with("0") { _ = text.pop() }
  text
}
