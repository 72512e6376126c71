// The workout: one interval on each line, as in `recovery 1:00 min=0:45 Drink some water`.
import unicode
import ./clock { Millis }

pub type Length = Millis where it > 0
pub type Rpm = Int where 1 <= it <= 999
pub data RpmRange { low: Rpm, high: Rpm } where low <= high

// The running total that an interval's gained or lost time counts toward. Easy riding has none, so
// it can absorb a shift for free.
pub type Load = effort | recovery | easy

pub table Kind | load: Load | low_rpm: Rpm | high_rpm: Rpm {
  warmup       | :easy      | 60           | 100
  flat         | :effort    | 80           | 110
  climb        | :effort    | 60           | 80
  sprint       | :effort    | 100          | 130
  recovery     | :recovery  | 55           | 90
  cooldown     | :easy      | 50           | 80
}

pub data Interval {
  kind: Kind,
  length: Length,
  minimum: Length? = none,
  rpm: RpmRange? = none,
  label: Text = "",
} where (minimum else length) <= length

pub table Mistake | message: Str {
  not_utf8        | "the line isn't UTF-8"
  bad_line_ending | "expected lines that end in LF or CR LF"
  bad_kind        | "expected warmup, flat, climb, sprint, recovery or cooldown"
  bad_length      | "expected a length such as 0:30, above zero and at most 24 hours"
  minutes_unit    | "a plain number is seconds, so write five minutes as 5:00"
  bad_minimum     | "expected a minimum such as min=0:45, above zero"
  long_minimum    | "the minimum is longer than the interval"
  plain_minimum   | "a plain number is seconds, so write a minimum of a minute as min=1:00, or a short one as min=0:08"
  bad_rpm         | "expected a range such as rpm=80-100, from 1 to 999"
  missing_equals  | "a setting needs its =, as in min=0:45 or rpm=80-100"
  bad_setting     | "a word with = has to be min=TIME or rpm=LOW-HIGH, each at most once"
}

// Returns none for a blank line or a comment.
//
// A line with several mistakes is refused for the first one that's found. So the order of the
// checks, here and in the functions that this calls, is a rule, which NOTES.md lists.
pub fn parse_line(line: [u8]) -> Interval? {
  words = words_before_comment(decode(line))
  if words.is_empty() { return none }
  if has_setting_without_equals(words) { fail Mistake.missing_equals }

  kind = Kind.from_name(words[0].lower_ascii()) else fail Mistake.bad_kind
  length = parse_length(words.get(1) else "") else fail Mistake.bad_length
  if is_length_in_minutes(words[1], words.get(2)) { fail Mistake.minutes_unit }

  Details { minimum, rpm, label } = parse_details(words[2..])
  if minimum is some(written) { written.check(length) }
  Interval { kind, length, minimum: minimum?.length, rpm, label: label.join(" ") }
}

fn decode(line: [u8]) -> Str {
  text = line.utf8() else fail Mistake.not_utf8

  // The intervals after any other line break would be lost in this line's label or comment.
  if text.chars.any(is_line_break) { fail Mistake.bad_line_ending }
  text
}

fn is_line_break(char: Char) -> Bool {
  char is '\n' | '\r' | '\u{b}' | '\u{c}' | '\u{85}' | '\u{2028}' | '\u{2029}'
}

// Any # that opens the line begins a comment. Later on, only one that's a word by itself does.
fn words_before_comment(text: Str) -> List<Str> {
  var words = unicode.words(text)
  if words.first() is some(first) and first.starts_with("#") { return [] }
  if words.find("#") is some(comment_start) { words.truncate(comment_start) }
  words
}

// True for `min 0:30`, `min30` or `RPM: 60-70`, but not for `Last min` or `Minha vez`.
fn has_setting_without_equals(words: [Str]) -> Bool {
  line = " " + words.join(" ").lower_ascii()
  [" min", " rpm"].any(name => line.split_text(name)[1..].any(leads_to_digit))
}

const spaces_and_colons = ascii_set(" :")

fn leads_to_digit(text: Str) -> Bool {
  text.trim_start_chars(spaces_and_colons).get(0) is some(byte) and byte.is_digit()
}

// True for `5 min`, but not for `5:00 min`.
fn is_length_in_minutes(length: Str, next_word: Str?) -> Bool {
  not length.has(':') and next_word is some(unit) and means_minutes(unit)
}

fn means_minutes(word: Str) -> Bool {
  bare = word.strip_suffix(".") else word.trim_suffix(",")
  bare.lower_ascii() is "min" | "mins" | "minute" | "minutes" | "minuto" | "minutos"
}

// What follows an interval's length: its settings, and the words of its label.
data Details { minimum: Minimum? = none, rpm: RpmRange? = none, label: List<Str> = [] }

// A mistyped setting is refused, since as part of the label it would silently do nothing.
fn parse_details(words: [Str]) -> Details {
  var details = Details {}
  for word in words {
    (name, value) = word.cut('=')
    match (name.lower_ascii(), value) {
      (_, none) => details.label.push(word)
      ("min", some(text)) if details.minimum is none => details.minimum = Minimum {
        text,
        length: parse_length(text) else fail Mistake.bad_minimum,
      }
      ("rpm", some(range)) if details.rpm is none =>
        details.rpm = parse_rpm(range) else fail Mistake.bad_rpm
      else => fail Mistake.bad_setting
    }
  }

  details
}

// The value of a min=, as it was written and as it was read.
data Minimum { text: Str, length: Length }

// A shorter minimum needs a colon, since `min=1.00` or `min=1` is likely to be meant as a minute.
const shortest_plain_minimum = 10_000

fn Minimum.check(self, interval_length: Length) {
  if @length > interval_length { fail Mistake.long_minimum }
  if @length < shortest_plain_minimum and not @text.has(':') { fail Mistake.plain_minimum }
}

fn parse_length(text: Str) -> Length? { Length.of(try clock.parse(text)) }

fn parse_rpm(text: Str) -> RpmRange? {
  (from, to) = text.cut('-')
  low = try Rpm.of(try from.parse_digits(10))
  high = try Rpm.of(try (try to).parse_digits(10))
  if low > high { return none }
  RpmRange { low, high }
}
