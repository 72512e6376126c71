// Times and lengths, which are whole milliseconds everywhere, so that they add up exactly.

// A length of time that the user wrote. A day is far beyond any song or interval, and the limit
// keeps sums and squares of these from overflowing.
pub type Millis = Int where 0 <= it <= 86_400_000

// Reads `45`, `7.5`, `1:30` or `1:02:30.250`. A comma may stand for the point, as in Brazil.
pub fn parse(text: Str) -> Millis? {
  fields = text.split(':').list()
  if fields.size > 3 { return none }

  var total: Millis = 0
  for i, field in fields {
    value = try parse_thousandths(field)
    if i < fields.size - 1 and not field.bytes.all(byte => byte.is_digit()) { return none }
    if i > 0 and (field.bytes.skip(0, digits) != 2 or value >= 60_000) { return none }
    total = try Millis.of(total * 60 + value)
  }

  total
}

const digits = ascii_set("0123456789")

// Reads a number with up to three places, so that both `1.5` and `1,5` give 1500.
pub fn parse_thousandths(text: Str) -> u32? {
  (whole, fraction) = text.cut(if text.has(',') { ',' } else { '.' })
  places = fraction else "0"
  if whole.is_empty() or not (1 <= places.size <= 3) { return none }
  u32.of(try (whole + places.pad_end(3, '0')).parse_digits(10))
}

// Writes minutes, seconds and milliseconds, as in `62:30.250`.
pub fn format(time: Int) -> Text {
  require time >= 0

  "{time / 60_000}:{(time / 1000 % 60).zero_pad(2)}.{(time % 1000).zero_pad(3)}"
}

// Writes a gain or a loss in seconds, as in `+2.500`.
pub fn format_change(change: Int) -> Text {
  if change == 0 { return "0" }
  sign = if change < 0 { "-" } else { "+" }
  "{sign}{change.abs() / 1000}.{(change.abs() % 1000).zero_pad(3)}"
}

// A time on the command line, which is written as it is in the files.
pub data Seconds { millis: Millis }

pub Seconds is Shown {
  fn text(self) -> Text { format(@millis) }
}

pub Seconds is FromText {
  misfit = "must be seconds, such as 7.5, and at most 24 hours"
  fn read(text: Str) -> Seconds? { Seconds { millis: try parse(text) } }
}
