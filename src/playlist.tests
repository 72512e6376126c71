const header = "title,length,bpm,overlap,phrase,intro\n"

test "reads songs, and fills in blank cells" {
  expect parse(header + "\"Samba, já\", 3:45 ,127.95,7.5,16,0.4\n\n,,,,,\nTwo,200,90,,,\n") == [
    Song {
      title: "Samba, já",
      length: 225_000,
      tempo: 127_950,
      overlap: 7500,
      phrase: 16,
      intro: 400,
    },
    Song { title: "Two", length: 200_000, tempo: 90_000, overlap: 0, phrase: 32, intro: 0 },
  ]
}

test "reads a Brazilian spreadsheet's export, with its columns in any order" {
  expect parse("\u{feff}BPM;Title;Length;Phrase;Overlap\r\n127,5;Garoa;3:00;32;2,5\r\n")
    == [Song { title: "Garoa", length: 180_000, tempo: 127_500, overlap: 2500 }]
}

test "accepts a song that's exactly at each limit" {
  expect parse(header + "a,60,20,10,1,49.999\n,10,400,0,9999,0") == [
    Song { title: "a", length: 60_000, tempo: 20_000, overlap: 10_000, phrase: 1, intro: 49_999 },
    Song { title: "", length: 10_000, tempo: 400_000, phrase: 9999 },
  ]
}

test "refuses a missing or unknown column" {
  text = each("", "title,length,bpm\n", "title,length,bpm,overlap,phrase,into\n")
  expect parse(text) fails BadRow { line: 1, mistake: :bad_header }
}

test "refuses a playlist with no songs" {
  expect parse(header) fails BadRow { mistake: :no_songs, .. }
}

test "a mistake in the heading names the heading's line" {
  expect parse("\n\ntitle,length\n") fails BadRow { line: 3, mistake: :bad_header }
  expect parse("\n\n" + header) fails BadRow { line: 3, mistake: :no_songs }
}

test "a good playlist isn't refused for a blank line" {
  text = each(
    " \ntitle,length,bpm,overlap,phrase\na,60,120,,\n",
    ",,,,\ntitle,length,bpm,overlap,phrase\na,60,120,,\n",
    "title,length,bpm,overlap,phrase\na,60,120,,\n \n",
    "\u{feff}\r\ntitle;length;bpm;overlap;phrase\r\na;60;120;;\r\n",
  )

  expect parse(text) == [Song { title: "a", length: 60_000, tempo: 120_000 }]
}

test "names each mistake and its line" {
  (row, mistake) = each(
    ("b,,120,0,32,0", Mistake.bad_length),
    ("b,0,120,0,32,0", Mistake.bad_length),
    ("b,60,,0,32,0", Mistake.bad_tempo),
    ("b,60,19.999,0,32,0", Mistake.bad_tempo),
    ("b,60,400.001,0,32,0", Mistake.bad_tempo),
    ("b,60,120,-1,32,0", Mistake.bad_overlap),
    ("b,60,120,0,0,0", Mistake.bad_phrase),
    ("b,60,120,0,10000,0", Mistake.bad_phrase),
    ("b,60,120,0,32,x", Mistake.bad_intro),
    ("b,60,120,40,32,20", Mistake.nothing_left),
    ("b,9.999,120,0,32,0", Mistake.buried),
  )

  _ = parse("{header}a,60,120,10,32,0\n{row}\n") catch BadRow(found) {
    expect found == BadRow { line: 3, mistake }
    return
  }

  expect false
}

// With an unquoted decimal comma, the later cells would all land in the wrong columns.
test "refuses a row with too many cells" {
  expect parse(header + "a,60,127,5,0,32,0\n") fails csv.ParseError { kind: :wrong_cell_count, .. }
}

// The songs, or else the line that's blamed, as its text, and the message.
type Outcome = songs(List<Song>) | refused(Text, Text)

fn outcome(lines: [Text], prefix: Str = "") -> Outcome {
  songs = parse(prefix + lines.join("\n")) catch e {
    return match e {
      BadRow(row) => :refused(lines[row.line - 1], row.mistake.message)
      csv.ParseError(error) => :refused(lines[error.line - 1], "{error.kind.message()}")
    }
  }

  :songs(songs)
}

test "blank lines change neither the songs nor which line is blamed" (blanks: List<(u8, u8)>) {
  separator = each(",", ";")
  (text, blamed) = each<(Text, Int?)>(
    (header + "a,60,120,0,32,0\nb,90,96,,,", none),
    (header, some(0)),
    ("title,length\na,60", some(0)),
    ("title,length,bpm,overlap,phrase,BPM\na,60,120,0,32,90", some(0)),
    (header + "a,60,120,0,32,0\nb,90,9,,,", some(2)),
    (header + "a,60,120,0,32", some(1)),
  )

  plain = text.lines().map(line => line.replace(",", separator))
  expected = outcome(plain)
  match expected {
    :songs(_) => expect blamed is none
    :refused(line, _) => expect plain.find(line) == blamed
  }

  var padded = copy plain
  kinds: List<Text> = ["", "\r", " \t", separator, " {separator}".repeat(5)]
  for (place, kind) in blanks {
    padded.insert(Int(place) % (padded.size + 1), kinds[Int(kind) % kinds.size])
  }

  expect outcome(padded + [""], each("", "\u{feff}")) == expected
}

const reads_as_hours =
  "the length reads as hours, so write minutes and seconds, as in 3:52, or 62:00 for a long mix"

type Minutes = Int where 1 <= it <= 200
type Sixtieths = Int where 0 <= it <= 59

// Expects a song's length to be read as these milliseconds, or with none, to be refused as hours.
fn expect_length(written: Str, length: Millis?) {
  row = "a;{written};120;;"
  expect outcome(["title;length;bpm;overlap;phrase", row]) == match length {
    some(millis) => :songs([Song { title: "a", length: millis, tempo: 120_000 }])
    none => :refused(row, reads_as_hours)
  }
}

test "a song's length is read as it was meant, or refused" (minutes: Minutes, seconds: Sixtieths) {
  typed = "{minutes.zero_pad(each(1, 2))}:{seconds.zero_pad(2)}"
  meant = (minutes * 60 + seconds) * 1000
  expect_length(typed, meant)
  expect_length(
    "{minutes / 60}:{(minutes % 60).zero_pad(2)}:{seconds.zero_pad(2)}",
    if minutes >= 60 and seconds == 0 { none } else { meant },
  )

  // A spreadsheet takes the minutes for hours, even where that comes to more than a day.
  for decimals in ["", ".0", ",00", ".000", ".000000"] {
    expect_length("{typed}:00{decimals}", none)
  }
}

test "a length is only refused as hours from one hour, and with no seconds at all" {
  expect_length("00:45:00", 2_700_000)
  expect_length("00:59:00", 3_540_000)
  expect_length("1:00:00", none)
  expect_length("1:00:00.001", 3_600_001)
  expect_length("1:00:10", 3_610_000)
  expect_length("3600", 3_600_000)
}

test "an overlap or an intro may be whole hours" {
  song = parse(header + "a,180:00,120,1:00:00,32,01:00:00")[0]
  expect song.overlap == 3_600_000 and song.intro == 3_600_000
}

const header_with_keep = "title,Keep,length,bpm,overlap,phrase\n"

test "a song is kept for a yes, and free for a no, a blank or no such column" {
  rows = ["yes", "YES", " Yes ", "no", "NO", "", " "].map(cell => "a,{cell},60,120,,\n")
  expect parse(header_with_keep + rows.join("")).map(song => song.is_kept)
    == [true, true, true, false, false, false, false]
  expect not parse(header + "a,60,120,,,")[0].is_kept
}

test "anything else under keep is a mistake" {
  cell = each("first", "y", "sim", "1", "true", "yes no")
  expect parse(header_with_keep + "a,yes,60,120,,\nb,{cell},60,120,,") fails BadRow {
    line: 3,
    mistake: :bad_keep,
  }
}
