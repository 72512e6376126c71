test "reads an interval, with or without settings and a label" {
  expect parse_line("sprint 0:30") == Interval { kind: :sprint, length: 30_000 }
  expect parse_line(" Recovery\t1:00 MIN=45 Água,  pessoal! rpm=60-70 ") == Interval {
    kind: :recovery,
    length: 60_000,
    minimum: 45_000,
    rpm: RpmRange { low: 60, high: 70 },
    label: "Água, pessoal!",
  }
}

test "a minimum may be the whole length" {
  expect parse_line("recovery 20 min=20")?.minimum == 20_000
}

test "a range may be one speed, or all of them" {
  expect parse_line("flat 20 rpm=90-90")?.rpm == RpmRange { low: 90, high: 90 }
  expect parse_line("flat 20 rpm=1-999")?.rpm == RpmRange { low: 1, high: 999 }
}

test "skips blank lines and comments" {
  expect parse_line(each("", " \t", "# sprint 30", "  #")) is none
}

test "names each mistake" {
  expect parse_line([0xff]) fails :not_utf8
  expect parse_line(each("jog 30", "30 sprint")) fails :bad_kind
  expect parse_line(each("sprint", "sprint 0", "sprint -5", "sprint fast")) fails :bad_length
  expect parse_line("recovery 30 min=" + each("", "0", "soon")) fails :bad_minimum
  expect parse_line("recovery 30 min=30.001") fails :long_minimum
  expect parse_line("flat 30 rpm=" + each("90", "90-80", "0-80", "80-1000", "-")) fails :bad_rpm
}

test "a mistyped or repeated setting never becomes part of the label" {
  settings = each("minimum=20", "min = 20", "min=20 min=10", "rpm=1-2 rpm=1-2")
  expect parse_line("recovery 30 {settings}") fails :bad_setting
}
