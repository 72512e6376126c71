// These tests run the real main on a simulated machine. This file has the helpers, and tests the
// command's streams and exit codes. The files in command/ each test one of its jobs.
import random
import server/scenarios { CommandResult, becomes_true, run_command, start_command, write_file }
import ./classes
import ./messages { length_is_seconds, minimum_is_seconds, needs_equals, odd_line_break }

pub const required_columns = "title,length,bpm,overlap,phrase"
pub const columns_with_intro = required_columns + ",intro"

// Phrases start every 16 seconds until 1:20, and every 10 seconds from then until 2:20.
const songs = required_columns + "\nGaroa,1:24,120,4,32\nSé,1:00,96,,16"

const class = """
  # A comment
  warmup 1:00 Olá
  sprint 0:30
  recovery 0:30 min=0:25
  cooldown 0:30
  """

pub const expected_sheet = """
      START     LENGTH    MOVED   CHANGE  ON      RPM        CUE
   0:00.000   1:04.000        0   +4.000  phrase   60 half   warmup    Olá [Garoa]
   1:04.000   0:26.000   +4.000   -4.000  phrase  120 beat   sprint    [Garoa]
   1:20.000                                        96 beat!            [Sé]
   1:30.000   0:30.000        0        0  phrase   96 beat!  recovery  [Sé]
   2:00.000   0:30.000        0        0  phrase   48 half!  cooldown  [Sé]
   2:20.000                                         -                  [no music]

  Class      2:30.000, as planned
  Effort     0:26.000, -4.000 s from the plan
  Recovery   0:30.000, as planned
  Sprints   1 of 1 start on a phrase
  All cues  4 of 4 start on a phrase
  The playlist ends 0:10.000 before the class does.
  A ! means that neither the beat nor half of it is in the interval's rpm range.

  """

pub fn with_tool(scene: fn()) {
  scenarios.run(main, autostart: false, files: [("songs", songs), ("class", class)], scene)
}

// Replaces the playlist with one that has these rows.
pub fn write_songs(rows: Str, columns: Str = columns_with_intro) {
  write_file("songs", "{columns}\n{rows}")
}

// Expects all that's printed for these rows of a playlist and a workout, and that the playlist is
// unchanged.
pub fn expect_sheet(
  rows: Str,
  workout: Str,
  options: Str,
  printed: Str,
  columns: Str = columns_with_intro,
) {
  with_tool(() => {
    write_songs(rows, columns)
    written = scenarios.read_file("songs")
    expect run_command("songs {options}", input: workout) == CommandResult { stdout: printed }
    expect scenarios.read_file("songs") == written
  })
}

pub fn refusal(exit_code: Int, message: Str) -> CommandResult {
  CommandResult { exit_code, stderr: "cuesnap: {message}\n" }
}

pub fn start_of(row: Str) -> Int {
  clock.parse(row.cut(' ').0) else panic("a row starts with a time")
}

test "prints the sheet for a workout in a file or on standard input" with scenarios {
  with_tool(() => {
    expect run_command("songs class") == CommandResult { stdout: expected_sheet }
    expect run_command("songs", input: class) == CommandResult { stdout: expected_sheet }
    expect run_command("songs -", input: class) == CommandResult { stdout: expected_sheet }
  })
}

test "reads a workout that was saved on Windows" with scenarios {
  with_tool(() => {
    write_file("class", "\u{feff}" + class.replace("\n", "\r\n") + each("", "\r\n"))
    expect run_command("songs class") == CommandResult { stdout: expected_sheet }
  })
}

test "a workout whose lines end in a lone CR isn't taken for one interval" with scenarios {
  with_tool(() => {
    outcome = run_command("songs", input: "warmup 1:00\rsprint 0:30\rcooldown 0:30\r")
    expect outcome.stdout == "" and outcome.exit_code == 1
    expect outcome.stderr.contains("line 1: {odd_line_break}")
  })
}

test "a line that ends in a form feed is refused, with or without a comment" with scenarios {
  with_tool(() => {
    write_songs("Sé,9:00,120,0,32,0\n")
    expect run_command("songs", input: "# Monday\nsprint 0:30\u{c}{each(" # note", "")}\n")
      == refusal(1, "standard input: line 2: {odd_line_break}")
  })
}

test "an odd line break is refused at either end of any line, even one with no ending"
    with scenarios {
  odd = each("\r", "\u{b}", "\u{c}", "\u{85}", "\u{2028}", "\u{2029}")
  with_tool(() => {
    for line in ["sprint 0:30", "sprint 0:30 # note", "# note", " ", ""] {
      for written in ["{odd}{line} \n", "{line}{odd}\r\n", "{line}{odd}"] {
        expect run_command("songs", input: "warmup 1:00\n{written}")
          == refusal(1, "standard input: line 2: {odd_line_break}")
      }
    }
  })
}

// These are all the ways that Unicode has to end a line.
test "however a line ends, the next one is read or the workout is refused" (seed: u64)
    with scenarios {
  set_time_limit(120s)
  ending = each("\n", "\r\n", "\r", "\u{b}", "\u{c}", "\u{85}", "\u{2028}", "\u{2029}")
  var rng = random.new(seed)
  var lines = classes.draw(edit rng, 3).workout_file().lines().map(line => "{line}")
  lines.insert(rng.below(4), "# A comment")
  cut = 1 + rng.below(3)
  written = lines[..cut].join("\n") + ending + lines[cut..].join("\n")
  with_tool(() => {
    expect run_command("songs", input: written)
      == if ending.ends_with("\n") {
        CommandResult { stdout: run_command("songs", input: lines.join("\n")).stdout }
      } else {
        refusal(1, "standard input: line {cut}: {odd_line_break}")
      }
  })
}

// Returns when the sprint starts and how long it lasts.
fn sprint(options: Str) -> Text {
  sheet = run_command("songs class {options}").stdout
  row = sheet.lines().first_where(line => line.contains(" sprint ")) else panic("it has a sprint")
  row.words().list()[..2].join(" ")
}

test "each limit has its option" with scenarios {
  with_tool(() => {
    expect sprint("--max-shift 4") == "1:04.000 0:26.000"
    expect sprint("--max-shift 3,9") == "1:00.000 0:30.000"
    expect sprint("--max-drift 0") == "1:04.000 0:30.000"
    expect sprint("--flex 0") == "1:04.000 0:30.000"
  })
}

test "each default limit lets a cue just reach a phrase, and go no further" with scenarios {
  (options, reaching, falling_short) = each(
    ("", "warmup 90", "warmup 89.999"),
    ("--max-shift 30", "flat 90", "flat 89.999"),
    ("--max-shift 30 --max-drift 30", "flat 80", "flat 79.999"),
  )

  with_tool(() => {
    write_songs("Garoa,5:00,60,0,100", required_columns)
    for (first, hits) in [(reaching, 2), (falling_short, 1)] {
      outcome = run_command("songs {options}", input: "{first}\ncooldown 200")
      expect outcome.stdout.contains("All cues  {hits} of 2")
    }
  })
}

test "the default lookahead is four cues" with scenarios {
  with_tool(() => {
    expect run_command("songs", input: "flat 16\n".repeat(5) + "jog").stdout.count("flat") == 1
  })
}

test "an interval is printed once the lookahead has been read, and not before" with scenarios {
  with_tool(() => {
    process = start_command("songs --lookahead 2")
    process.type_text("warmup 60\nsprint 30\n")
    expect not becomes_true(1s, () => not process.stdout().is_empty())
    process.type_text("recovery 30\n")
    expect becomes_true(1s, () => process.stdout().contains("warmup"))
    expect not process.stdout().contains("sprint")
    process.close_input()
    expect process.wait_for_exit(1s) == 0
  })
}

test "a mistake in either file gives its line, and exits with 1" with scenarios {
  with_tool(() => {
    expect run_command("songs", input: "\nrecovery 20 min=30")
      == refusal(1, "standard input: line 2: the minimum is longer than the interval")
    expect run_command("songs", input: "# nothing")
      == refusal(1, "standard input: there are no intervals")
    write_file("bad", songs + "\nSlow,3:00,12,0,32")
    expect run_command("bad class") == refusal(1, "bad: line 4: expected a bpm from 20 to 400")
    write_file("bad", songs + "\nShort,3:00")
    expect run_command("bad class").stderr.starts_with("cuesnap: bad: line 4: ")
    write_file("bad", [0xe3])
    expect run_command("bad class") == refusal(1, "bad: it isn't UTF-8, so save it as CSV UTF-8")
  })
}

test "a setting without its = is refused" with scenarios {
  with_tool(() => {
    write_songs("Garoa,3:00,100,0,32,0\n")
    for setting in ["min 0:30", "min:30", "rpm 60-70"] {
      workout = "sprint 0:32\nrecovery 0:32 {setting}\nsprint 0:30\ncooldown 1:00\n"
      expect run_command("songs", input: workout)
        == refusal(1, "standard input: line 2: {needs_equals}")
    }

    for workout in ["recovery 0:32 min 0:30\nsprint 0:30\n", "climb 1:00 Subida RPM: 60-70\n"] {
      expect run_command("songs", input: workout)
        == refusal(1, "standard input: line 1: {needs_equals}")
    }
  })
}

test "a length in minutes isn't taken for seconds" with scenarios {
  with_tool(() => {
    for line in ["warmup 5 min", "warmup 5 Minutos, leve"] {
      expect run_command("songs", input: "{line}\nsprint 0:30\n")
        == refusal(1, "standard input: line 1: {length_is_seconds}")
    }
  })
}

test "a minimum with a point for its colon isn't taken for seconds" with scenarios {
  with_tool(() => {
    write_songs("Serra,9:00,140,0,32,0\n")
    for minimum in ["1.00", "0.45", "1,00", "1"] {
      workout = "recovery 1:00 min={minimum}\nsprint 0:32\ncooldown 1:00\n"
      expect run_command("songs", input: workout)
        == refusal(1, "standard input: line 1: {minimum_is_seconds}")
    }
  })
}

test "ten plain seconds are a fair minimum, and fewer are a fair length" with scenarios {
  expect_sheet(
    "Sé,9:00,120,0,32,0",
    "recovery 0:24 min=10\r\n\r\nsprint 7.5 min=0:05 # min=1.00\r\ncooldown 1:00",
    "--max-shift 0",
    """
          START     LENGTH    MOVED   CHANGE  ON      RPM        CUE
       0:00.000   0:24.000        0        0  phrase   60 half   recovery  [Sé]
       0:24.000   0:07.500        0        0  beat    120 beat   sprint    [Sé]
       0:31.500   1:00.000        0        0  beat     60 half   cooldown  [Sé]

      Class      1:31.500, as planned
      Effort     0:07.500, as planned
      Recovery   0:24.000, as planned
      Sprints   0 of 1 start on a phrase
      All cues  1 of 3 start on a phrase

      """,
  )
}

const one_song = "Sé,10:00,120,0,32,0"

test "a label that only looks like a setting or a unit stays" with scenarios {
  expect_sheet(
    one_song,
    """
      warmup 5:00 min
      sprint 20 Minha vez
      flat 48 Hold 90 rpm min=40
      sprint 32 Sprint #2
      climb 60 Last min
      """,
    "--max-shift 0",
    """
          START     LENGTH    MOVED   CHANGE  ON      RPM        CUE
       0:00.000   5:00.000        0        0  phrase   60 half   warmup    min [Sé]
       5:00.000   0:20.000        0        0  beat    120 beat   sprint    Minha vez [Sé]
       5:20.000   0:48.000        0        0  phrase  120 beat!  flat      Hold 90 rpm [Sé]
       6:08.000   0:32.000        0        0  phrase  120 beat   sprint    Sprint #2 [Sé]
       6:40.000   1:00.000        0        0  phrase   60 half   climb     Last min [Sé]

      Class      7:40.000, as planned
      Effort     2:40.000, as planned
      Recovery   0:00.000, as planned
      Sprints   1 of 2 start on a phrase
      All cues  4 of 5 start on a phrase
      A ! means that neither the beat nor half of it is in the interval's rpm range.

      """,
  )
}

test "a note at the end of a line doesn't change its interval" with scenarios {
  expect_sheet(
    one_song,
    "recovery 0:22 # was min=10\nsprint 0:30 Sprint #2 # rpm 60-70, x=1\n",
    "--max-shift 7",
    """
          START     LENGTH    MOVED   CHANGE  ON      RPM        CUE
       0:00.000   0:22.000        0        0  phrase   60 half   recovery  [Sé]
       0:22.000   0:30.000        0        0  beat    120 beat   sprint    Sprint #2 [Sé]

      Class      0:52.000, as planned
      Effort     0:30.000, as planned
      Recovery   0:22.000, as planned
      Sprints   0 of 1 start on a phrase
      All cues  1 of 2 start on a phrase

      """,
  )
}

test "a song that a spreadsheet turned into hours is refused" with scenarios {
  advice = "write minutes and seconds, as in 3:52, or 62:00 for a long mix"
  with_tool(() => {
    write_songs("Garoa,03:52:00,100,0,32,0\nSé,03:10:00,120,0,32,0\n")
    expect run_command("songs", input: "warmup 5:00\nsprint 0:30\n")
      == refusal(1, "songs: line 2: the length reads as hours, so {advice}")
  })
}

test "a long mix is still a fair song, and an interval may be whole hours" with scenarios {
  expect_sheet(
    "Garoa,00:03:00,100,0,32,0\nMix,62:00,120,0,32,0\nNoite,1:02:30,140,0,32,0\n",
    "warmup 3:00\nflat 1:02:00\nclimb 1:00:00\n",
    "--max-shift 0",
    """
          START     LENGTH    MOVED   CHANGE  ON      RPM        CUE
       0:00.000   3:00.000        0        0  phrase  100 beat   warmup    [Garoa]
       3:00.000  62:00.000        0        0  phrase  120 beat!  flat      [Mix]
      65:00.000  60:00.000        0        0  phrase   70 half   climb     [Noite]

      Class     125:00.000, as planned
      Effort    122:00.000, as planned
      Recovery   0:00.000, as planned
      Sprints   0 of 0 start on a phrase
      All cues  3 of 3 start on a phrase
      A ! means that neither the beat nor half of it is in the interval's rpm range.

      """,
  )
}

test "a no-break space in a workout is a plain space" with scenarios {
  expect_sheet(
    one_song,
    "sprint\u{a0}0:32\u{a0}Vamos\u{a0}lá\nrecovery\u{202f}0:32 Água\u{a0}rpm=110-120\u{a0}#\u{a0}min 5\n",
    "--max-shift 0",
    """
          START     LENGTH    MOVED   CHANGE  ON      RPM        CUE
       0:00.000   0:32.000        0        0  phrase  120 beat   sprint    Vamos lá [Sé]
       0:32.000   0:32.000        0        0  phrase  120 beat   recovery  Água [Sé]

      Class      1:04.000, as planned
      Effort     0:32.000, as planned
      Recovery   0:32.000, as planned
      Sprints   1 of 1 start on a phrase
      All cues  2 of 2 start on a phrase

      """,
  )
}

test "a sheet that's cut short by a mistake has no totals" with scenarios {
  with_tool(() => {
    outcome = run_command("songs --lookahead 1", input: class + "\njog 30")
    expect outcome.exit_code == 1 and outcome.stdout.contains("warmup")
    expect not outcome.stdout.contains("Class")
  })
}

test "a missing file or a wrong option exits with 2" with scenarios {
  with_tool(() => {
    expect run_command("x class") == refusal(2, "\"x\": no such file or folder")
    expect run_command("songs x") == refusal(2, "\"x\": no such file or folder")
    for option in ["--max-shift soon", "--max-drift -1", "--flex 101", "--lookahead 0"] {
      expect run_command("songs class {option}").exit_code == 2
    }
  })
}

test "a reader that goes away ends the tool with 141" with scenarios {
  with_tool(() => {
    process = start_command("songs class")
    process.close_output()
    expect process.wait_for_exit(1m) == 141
  })
}

test "a damaged file gives a sheet or a message" (damages_songs: Bool, position: u16, new_byte: u8?)
    with scenarios {
  (name, text) = if damages_songs { ("songs", songs) } else { ("class", class) }
  var bytes = copy text.bytes
  index = Int(position) % bytes.size
  if new_byte is some(byte) { bytes[index] = byte } else { bytes.truncate(index) }
  with_tool(() => {
    write_file(name, bytes)
    outcome = run_command("songs class")
    is_finished = outcome.stdout.contains("\nClass ")
    expect outcome.exit_code == if is_finished { 0 } else { 1 }
    expect outcome.stderr.is_empty() == is_finished
  })
}
