// The quantities that the simulation counts in. All time is in whole microseconds.

// About 11 days. It keeps every sum over cores within an Int.
pub const max_micros = 1_000_000_000_000

// The most cores that Linux can be built for.
pub const max_cores = 8192

// A length of time, or a moment counted from the start of the run.
pub type Micros = Int where 0 <= it <= max_micros
pub type Span = Int where 1 <= it <= max_micros
pub type CoreCount = Int where 1 <= it <= max_cores

// A group may use `quota` of processor time in each `period`, added up over all cores.
pub data Limit { quota: Span, period: Span }

table Unit | places: Size {
  us       | 0
  ms       | 3
  s        | 6
}

// Reads a time such as "250us", "2.5ms" or "1s". It has to be a whole number of microseconds.
pub fn parse_time(text: Str) -> Micros? {
  unit = try Unit.all.first_where(each => text.ends_with(each.name))
  (whole, decimals) = (try text.strip_suffix(unit.name)).cut('.')
  if whole.is_empty() or decimals == "" { return none }

  var fraction: Str = decimals else ""
  while fraction.strip_suffix("0") is some(shorter) { fraction = shorter }
  if fraction.size > unit.places { return none }

  digits = "{whole}{fraction.pad_end(unit.places, '0')}"
  Micros.of(try digits.parse_digits(10))
}

// Writes a time exactly, in seconds if it's at least one, and otherwise in milliseconds.
pub fn time_text(micros: i128) -> Text {
  require micros >= 0

  unit = if micros >= 1_000_000 { Unit.s } else { Unit.ms }
  scale = 10.pow(unit.places)
  var fraction = Int(micros % scale).zero_pad(unit.places)
  while fraction.ends_with("0") { _ = fraction.pop() }
  point = if fraction.is_empty() { "" } else { "." }
  "{micros / scale}{point}{fraction}{unit.name}"
}
