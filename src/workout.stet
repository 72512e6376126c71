// The workout: one interval on each line, as in `recovery 1:00 min=0:45 Drink some water`.
import unicode
import ./clock { Millis }

pub type Length = Millis where it > 0
pub type Rpm = Int where 1 <= it <= 999
pub data RpmRange { low: Rpm, high: Rpm } where low <= high

// The running total that an interval's gained or lost time counts toward. Easy riding has none, so
// it can absorb a shift for free.
pub type Load = effort | recovery | easy

pub table Kind | load: Load | low_rpm: Rpm | high_rpm: Rpm {
  warmup       | :easy      | 60           | 100
  flat         | :effort    | 80           | 110
  climb        | :effort    | 60           | 80
  sprint       | :effort    | 100          | 130
  recovery     | :recovery  | 55           | 90
  cooldown     | :easy      | 50           | 80
}

pub data Interval {
  kind: Kind,
  length: Length,
  minimum: Length? = none,
  rpm: RpmRange? = none,
  label: Text = "",
} where (minimum else length) <= length

pub table Mistake | message: Str {
  not_utf8        | "the line isn't UTF-8"
  bad_line_ending | "expected lines that end in LF or CR LF"
  bad_kind        | "expected warmup, flat, climb, sprint, recovery or cooldown"
  bad_length      | "expected a length such as 0:30, above zero and at most 24 hours"
  minutes_unit    | "a plain number is seconds, so write five minutes as 5:00"
  bad_minimum     | "expected a minimum such as min=0:45, above zero"
  long_minimum    | "the minimum is longer than the interval"
  plain_minimum   | "a plain number is seconds, so write a minimum of a minute as min=1:00, or a short one as min=0:08"
  bad_rpm         | "expected a range such as rpm=80-100, from 1 to 999"
  missing_equals  | "a setting needs its =, as in min=0:45 or rpm=80-100"
  bad_setting     | "a word with = has to be min=TIME or rpm=LOW-HIGH, each at most once"
}

// A shorter minimum needs a colon, since `min=1.00` or `min=1` is likely to be meant as a minute.
const shortest_plain_minimum = 10_000

// Returns none for a blank line or a comment.
pub fn parse_line(line: [u8]) -> Interval? {
  text = line.utf8() else fail Mistake.not_utf8

  // The intervals after any other line break would be lost in this line's label or comment.
  if text.chars.any(is_line_break) { fail Mistake.bad_line_ending }

  var words = unicode.words(text)
  if words.find("#") is some(comment_start) { words.truncate(comment_start) }
  if words.is_empty() or words[0].starts_with("#") { return none }
  if has_setting_without_equals(words) { fail Mistake.missing_equals }

  kind = Kind.from_name(words[0].lower_ascii()) else fail Mistake.bad_kind
  length = parse_length(words.get(1) else "") else fail Mistake.bad_length
  if not words[1].has(':') and words.get(2) is some(unit) and means_minutes(unit) {
    fail Mistake.minutes_unit
  }

  // A mistyped setting is refused, since as part of the label it would silently do nothing.
  var minimum: Length? = none, rpm: RpmRange? = none, label = List<Str>()
  var is_minimum_plain = false
  for word in words[2..] {
    (name, value) = word.cut('=')
    match (name.lower_ascii(), value) {
      (_, none) => label.push(word)
      ("min", some(time)) if minimum is none => {
        minimum = parse_length(time) else fail Mistake.bad_minimum
        is_minimum_plain = not time.has(':')
      }
      ("rpm", some(range)) if rpm is none => rpm = parse_rpm(range) else fail Mistake.bad_rpm
      else => fail Mistake.bad_setting
    }
  }

  if minimum is some(shortest) {
    if shortest > length { fail Mistake.long_minimum }
    if is_minimum_plain and shortest < shortest_plain_minimum { fail Mistake.plain_minimum }
  }

  Interval { kind, length, minimum, rpm, label: label.join(" ") }
}

fn is_line_break(char: Char) -> Bool {
  char is '\n' | '\r' | '\u{b}' | '\u{c}' | '\u{85}' | '\u{2028}' | '\u{2029}'
}

// True for `min 0:30`, `min30` or `RPM: 60-70`, but not for `Last min` or `Minha vez`.
fn has_setting_without_equals(words: [Str]) -> Bool {
  line = " " + words.join(" ").lower_ascii()
  [" min", " rpm"].any(name => line.split_text(name)[1..].any(leads_to_digit))
}

const spaces_and_colons = ascii_set(" :")

fn leads_to_digit(text: Str) -> Bool {
  text.trim_start_chars(spaces_and_colons).get(0) is some(byte) and byte.is_digit()
}

fn means_minutes(word: Str) -> Bool {
  bare = word.strip_suffix(".") else word.trim_suffix(",")
  bare.lower_ascii() is "min" | "mins" | "minute" | "minutes" | "minuto" | "minutos"
}

fn parse_length(text: Str) -> Length? { Length.of(try clock.parse(text)) }

fn parse_rpm(text: Str) -> RpmRange? {
  (from, to) = text.cut('-')
  low = try Rpm.of(try from.parse_digits(10))
  high = try Rpm.of(try (try to).parse_digits(10))
  if low > high { return none }
  RpmRange { low, high }
}
