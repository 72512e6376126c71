import random { Rng }
import ./messages { length_is_seconds, minimum_is_seconds, needs_equals, odd_line_break }

test "reads an interval, with or without settings and a label" {
  expect parse_line("sprint 0:30") == Interval { kind: :sprint, length: 30_000 }
  expect parse_line(" Recovery\t1:00 MIN=45 Água,  pessoal! rpm=60-70 ") == Interval {
    kind: :recovery,
    length: 60_000,
    minimum: 45_000,
    rpm: RpmRange { low: 60, high: 70 },
    label: "Água, pessoal!",
  }
}

test "a minimum may be the whole length" {
  expect parse_line("recovery 20 min=20")?.minimum == 20_000
}

test "a range may be one speed, or all of them" {
  expect parse_line("flat 20 rpm=90-90")?.rpm == RpmRange { low: 90, high: 90 }
  expect parse_line("flat 20 rpm=1-999")?.rpm == RpmRange { low: 1, high: 999 }
}

test "skips blank lines and comments" {
  expect parse_line(each("", " \t", "# sprint 30", "  #")) is none
}

test "a minimum in a comment isn't the interval's" {
  expect parse_line("recovery 0:22 # was min=10") == Interval { kind: :recovery, length: 22_000 }
}

test "names each mistake" {
  expect parse_line([0xff]) fails :not_utf8
  expect parse_line(each("jog 30", "30 sprint")) fails :bad_kind
  expect parse_line(each("sprint", "sprint 0", "sprint -5", "sprint fast")) fails :bad_length
  expect parse_line("recovery 30 min=" + each("", "0", "soon")) fails :bad_minimum
  expect parse_line("recovery 30 min=30.001") fails :long_minimum
  expect parse_line("flat 30 rpm=" + each("90", "90-80", "0-80", "80-1000", "-")) fails :bad_rpm
}

test "a mistyped or repeated setting never becomes part of the label" {
  settings = each("minimum=20", "min = 20", "min=20 min=10", "rpm=1-2 rpm=1-2")
  expect parse_line("recovery 0:30 {settings}") fails :bad_setting
  expect parse_line("recovery 30 min = 20") fails :minutes_unit
}

// The interval, or else the message.
type Outcome = read(Interval?) | refused(Text)

fn outcome(line: Str) -> Outcome {
  :read(parse_line(line) catch mistake { return :refused(mistake.message) })
}

fn pick(edit rng: Rng, choices: [Str]) -> Text { choices[rng.below(choices.size)] }

fn in_any_case(edit rng: Rng, word: Str) -> Text {
  var text = ""
  for char in word.chars { text += pick(edit rng, ["{char}", "{char}".upper_ascii()]) }
  text
}

test "a minimum or a range either takes effect or is refused" (seed: u64, seconds: Rpm) {
  var rng = random.new(seed)
  plain = Interval { kind: :recovery, length: 1_000_000, label: "Last min Água" }
  (name, value, meant) = each(
    ("min", "{seconds}", Interval { ..plain, minimum: seconds * 1000 }),
    ("rpm", "{seconds}-999", Interval { ..plain, rpm: RpmRange { low: seconds, high: 999 } }),
  )

  gap = List.filled_by(rng.below(5), _ => pick(edit rng, [" ", "\t", ":"])).join("")
  with_equals = if name == "min" and seconds < 10 {
    Outcome.refused(minimum_is_seconds)
  } else {
    Outcome.read(meant)
  }

  (mark, expected) = each(("=", with_equals), (gap, Outcome.refused(needs_equals)))
  var words: List<Text> = ["recovery", "16:40", "Last", "min", "Água"]
  words.insert(2 + rng.below(4), in_any_case(edit rng, name) + mark + value)
  expect outcome(words.join(" ")) == expected
}

test "a setting without its = is named even where the kind or the length should be" {
  expect outcome(each("min 0:30", "recovery min 0:30", "flat rpm:90 1:00"))
    == :refused(needs_equals)
}

// The README's rule, a character at a time.
fn model_lacks_equals(line: Str) -> Bool {
  for start in 1..line.size {
    rest = line.bytes[start..].lower_ascii()
    if line[start - 1] == ' ' and (rest.starts_with("min") or rest.starts_with("rpm")) {
      next = rest[3..].first_where(byte => byte != ' ' and byte != ':') else 'x'
      if '0' <= next <= '9' { return true }
    }
  }

  false
}

test "every short label is kept, unless it has a setting without its =" {
  pieces: List<Text> = ["min", "RPM", " ", ":", "7", "s"]
  var labels: List<Text> = [""]
  for _ in 0..5 {
    labels = labels.flat_map(label => pieces.map(piece => label + piece))
    for label in labels {
      line = "flat 1:00 {label}"
      kept = Interval { kind: :flat, length: 60_000, label: label.words().list().join(" ") }
      expect outcome(line)
        == if model_lacks_equals(line) { :refused(needs_equals) } else { :read(kept) }
    }
  }
}

test "a word for minutes is refused just when it follows a plain number" (seed: u64, count: Rpm) {
  var rng = random.new(seed)
  name = each("min", "mins", "minute", "minutes", "minuto", "minutos")
  unit = in_any_case(edit rng, name) + pick(edit rng, ["", ".", ","])
  kind = Kind.all[rng.below(Kind.all.size)]
  number = "{count}" + pick(edit rng, ["", ".0", ",000"])
  expect outcome("{kind.name} {number} {unit}" + pick(edit rng, ["", " leve", " min=1"]))
    == :refused(length_is_seconds)

  // It's only a label after a colon, after another word, or as part of a longer word.
  longer = unit + pick(edit rng, ["..", ",.", "!", "ha"])
  for (length, label) in [
    ("{count / 60}:{(count % 60).zero_pad(2)}", unit),
    (number, "Last {unit}"),
    (number, longer),
  ] {
    expect outcome("{kind.name} {length} {label}")
      == :read(Interval { kind, length: count * 1000, label })
  }
}

test "a setting without its = is named ahead of a word for minutes" {
  expect outcome(each("recovery 32 min 30", "warmup 5 minutos rpm 60-70")) == :refused(needs_equals)
}

test "a minimum is refused just when it has no colon and is under ten seconds" (seed: u64) {
  var rng = random.new(seed)
  millis = each(1, 9999, 10_000, 1000 * (1 + rng.below(20)), 1 + rng.below(20_000))
  mark = pick(edit rng, [".", ","])
  fraction = "{mark}{(millis % 1000).zero_pad(3)}".trim_end_chars("0").trim_suffix(mark)
  seconds = millis / 1000
  plain = seconds.zero_pad(1 + rng.below(3)) + fraction
  kind = Kind.all[rng.below(Kind.all.size)]
  start = "{kind.name} 1:00 {in_any_case(edit rng, "min")}="
  meant = Outcome.read(Interval { kind, length: 60_000, minimum: millis })
  expect outcome(start + plain)
    == if millis < 10_000 { :refused(minimum_is_seconds) } else { meant }
  expect outcome("{start}0:{seconds.zero_pad(2)}{fraction}") == meant
  expect outcome("{kind.name} {plain}") == :read(Interval { kind, length: millis })
}

test "any other mistake is named ahead of a minimum in a few plain seconds" {
  (line, mistake) = each(
    ("jog 1:00 min=1", Mistake.bad_kind),
    ("recovery soon min=1", Mistake.bad_length),
    ("recovery 5 min min=1", Mistake.minutes_unit),
    ("recovery 1:00 min=0", Mistake.bad_minimum),
    ("recovery 5 min=8", Mistake.long_minimum),
    ("recovery 1:00 min=1 rpm=90", Mistake.bad_rpm),
    ("recovery 1:00 min=1 rpm 60-70", Mistake.missing_equals),
    ("recovery 1:00 min=1 x=1", Mistake.bad_setting),
    ("recovery 1:00 min=1 min=1:00", Mistake.bad_setting),
  )

  expect outcome(line) == :refused(mistake.message)
}

test "a line with several mistakes is refused for the first in NOTES.md's list" {
  expect parse_line(concat(["flat 30\u{c}", [0xe9]])) fails :not_utf8
  expect parse_line("flat 30 rpm 60\u{c}") fails :bad_line_ending
  expect parse_line("jog 30 rpm 60") fails :missing_equals
  expect parse_line("jog soon") fails :bad_kind
  expect parse_line("flat soon min") fails :bad_length
  expect parse_line("flat 5 min x=1") fails :minutes_unit
  expect parse_line("flat 30 x=1 rpm=90") fails :bad_setting
  expect parse_line("flat 30 rpm=90 min=0") fails :bad_rpm
  expect parse_line("flat 30 min=0 x=1") fails :bad_minimum
  expect parse_line("flat 30 min=40 x=1") fails :bad_setting
  expect parse_line("flat 5 min=8") fails :long_minimum
}

const label_words: List<Text> = ["Água", "#2", "min=10", "rpm=60-70", "min", "RPM:", "30", "x=1"]

// The words of a line, which may be good, wrong or cut short.
fn draw_words(edit rng: Rng) -> List<Text> {
  start: List<Text> = [
    pick(edit rng, ["sprint", "Recovery", "flat", "jog"]),
    pick(edit rng, ["0:22", "45", "1:00", "soon"]),
  ]

  words = start + List.filled_by(4, _ => label_words[rng.below(label_words.size)])
  copy words[..rng.below(words.size + 1)]
}

const line_breaks: List<Text> = ["\n", "\r", "\u{b}", "\u{c}", "\u{85}", "\u{2028}", "\u{2029}"]

// Any line at all: words that may hold a comment, with any spaces or line breaks, or none, around
// and between them.
fn draw_line(edit rng: Rng) -> Text {
  var words = draw_words(edit rng)
  if rng.chance(0.3) { words.insert(rng.below(words.size + 1), "#") }

  var line = draw_gap(edit rng)
  for word in words { line += word + draw_gap(edit rng) }
  line
}

fn draw_gap(edit rng: Rng) -> Text {
  marks = spaces.char_list().map(char => "{char}") + line_breaks
  if rng.chance(0.7) { return " " }
  List.filled_by(rng.below(3), _ => marks[rng.below(marks.size)]).join("")
}

test "a line is refused for a line break just when it has one, wherever that is" (seed: u64) {
  var rng = random.new(seed)
  line = draw_line(edit rng)
  expect (outcome(line) == :refused(odd_line_break))
    == line_breaks.any(ending => line.contains(ending))
}

test "a comment never changes how its line is read" (seed: u64, note: Text) {
  var rng = random.new(seed)
  line = each(draw_words(edit rng).join(" "), draw_line(edit rng))
  for comment in ["#", "# " + draw_words(edit rng).join(" "), "#\t{note} # end"] {
    is_broken = line_breaks.any(ending => comment.contains(ending))
    expect outcome("{line} {comment}")
      == if is_broken { :refused(odd_line_break) } else { outcome(line) }
  }
}

test "a comment doesn't hide a line break or bytes that aren't UTF-8" {
  expect parse_line(concat(["flat 30 # caf", [0xe9]])) fails :not_utf8
  for ending in line_breaks {
    expect parse_line("flat 30 # note{ending}sprint 30") fails :bad_line_ending
  }
}

test "a # that's part of a word begins no comment" {
  label = each("Sprint #2", "C# major", "## Big one")
  expect parse_line("sprint 30 {label} min=20")
    == Interval { kind: :sprint, length: 30_000, minimum: 20_000, label }
  expect parse_line("#sprint 30 min 5") is none
}

// These are all of Unicode's White_Space characters, apart from the line breaks.
const spaces =
  " \t\u{a0}\u{1680}\u{2000}\u{2001}\u{2002}\u{2003}\u{2004}\u{2005}\u{2006}\u{2007}\u{2008}"
    + "\u{2009}\u{200a}\u{202f}\u{205f}\u{3000}"

test "the kind of space never changes how a line is read" (seed: u64) {
  var rng = random.new(seed)
  var words = draw_words(edit rng)
  if rng.chance(0.5) { words.insert(rng.below(words.size + 1), "#") }

  plain = outcome(words.join(" "))
  kinds = spaces.char_list().map(char => "{char}")
  for space in kinds {
    expect outcome(words.join(space)) == plain
    mixed = words.map(word => word + pick(edit rng, kinds) + pick(edit rng, kinds))
    expect outcome(space + mixed.join("")) == plain
  }
}

test "a zero-width space is part of a word" {
  expect parse_line("recovery 1:00 min\u{200b} 0:30")
    == Interval { kind: :recovery, length: 60_000, label: "min\u{200b} 0:30" }
}
