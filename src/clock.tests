test "reads seconds, minutes and hours" {
  expect parse("45") == 45_000
  expect parse("90") == 90_000
  expect parse("7.5") == 7_500
  expect parse("7,05") == 7_050
  expect parse("1:30") == 90_000
  expect parse("75:00") == 4_500_000
  expect parse("1:02:30.250") == 3_750_250
  expect parse("24:00:00") == 86_400_000
}

test "refuses what isn't a time" {
  expect parse(each("", ":", "1:", ":30", "1:5", "1:60", "1:030", "1:00:00:00", "1.5:00")) is none
  expect parse(each("-1", "+1", "1.", ".5", "1.2345", "1.2,3", "1.-5", "1 ", "30s", "é")) is none
  expect parse(each("24:00:00.001", "4294968", "99999999999999999999")) is none
}

test "a time reads back as it was written" (time: Millis) { expect parse(format(time)) == time }

test "writes times and changes" {
  expect format(0) == "0:00.000"
  expect format(3_750_025) == "62:30.025"
  expect format_change(0) == "0"
  expect format_change(2_500) == "+2.500"
  expect format_change(-40) == "-0.040"
}
