// What the two files may hold, and what's refused, through the whole command.
import random
import server/scenarios { CommandResult, run_command, write_file }
import ../classes
import ../main {
  class, expect_sheet, expected_sheet, refusal, required_columns, songs, with_tool, write_songs,
}
import ../messages { length_is_seconds, minimum_is_seconds, needs_equals, odd_line_break }

test "reads a spreadsheet's export, with a workout in a file" with scenarios {
  sheet = """
        START     LENGTH    MOVED   CHANGE  ON      RPM        CUE
     0:00.000   1:00.000        0        0  phrase   96 beat   warmup    Leve [Samba; já]
     1:00.000   0:30.598        0        0  phrase  126 beat   sprint    [Marginal]
     1:30.598   0:30.000        0        0  phrase   63 half   cooldown  [Marginal]

    Class      2:00.598, as planned
    Effort     0:30.598, as planned
    Recovery   0:00.000, as planned
    Sprints   1 of 1 start on a phrase
    All cues  3 of 3 start on a phrase

    """

  with_tool(() => {
    write_file(
      "songs.csv",
      "BPM;Title;Length;Phrase;Overlap\r\n96;\"Samba; já\";1:02,5;;2,5\r\n;;;;\r\n125,5;Marginal;2:00;16;\r\n",
    )
    write_file("aula.txt", "WARMUP 60 Leve\r\nsprint 30,598\r\ncooldown 0:30\r\n")
    expect run_command("songs.csv aula.txt --max-shift 0") == CommandResult { stdout: sheet }
  })
}

test "a mistake in either file gives its line, and exits with 1" with scenarios {
  with_tool(() => {
    expect run_command("songs", input: "\nrecovery 20 min=30")
      == refusal(1, "standard input: line 2: the minimum is longer than the interval")
    expect run_command("songs", input: "# nothing")
      == refusal(1, "standard input: there are no intervals")
    write_file("bad", songs + "\nSlow,3:00,12,0,32")
    expect run_command("bad class") == refusal(1, "bad: line 4: expected a bpm from 20 to 400")
    write_file("bad", songs + "\nShort,3:00")
    expect run_command("bad class").stderr.starts_with("cuesnap: bad: line 4: ")
    write_file("bad", [0xe3])
    expect run_command("bad class") == refusal(1, "bad: it isn't UTF-8, so save it as CSV UTF-8")
  })
}

test "an unknown column is refused, at the heading's line" with scenarios {
  columns = "title, length, bpm, overlap, phrase and optionally intro and keep"
  with_tool(() => {
    write_file("songs", "\n{required_columns},into\nSé,10:00,120,0,32,2\n")
    expect run_command("songs", input: "sprint 0:30\n")
      == refusal(1, "songs: line 2: expected the columns {columns}")
  })
}

test "a damaged file gives a sheet or a message" (damages_songs: Bool, position: u16, new_byte: u8?)
    with scenarios {
  (name, text) = if damages_songs { ("songs", songs) } else { ("class", class) }
  var bytes = copy text.bytes
  index = Int(position) % bytes.size
  if new_byte is some(byte) { bytes[index] = byte } else { bytes.truncate(index) }
  with_tool(() => {
    write_file(name, bytes)
    outcome = run_command("songs class")
    is_finished = outcome.stdout.contains("\nClass ")
    expect outcome.exit_code == if is_finished { 0 } else { 1 }
    expect outcome.stderr.is_empty() == is_finished
  })
}

test "a song that a spreadsheet turned into hours is refused" with scenarios {
  advice = "write minutes and seconds, as in 3:52, or 62:00 for a long mix"
  with_tool(() => {
    write_songs("Garoa,03:52:00,100,0,32,0\nSé,03:10:00,120,0,32,0\n")
    expect run_command("songs", input: "warmup 5:00\nsprint 0:30\n")
      == refusal(1, "songs: line 2: the length reads as hours, so {advice}")
  })
}

test "a long mix is still a fair song, and an interval may be whole hours" with scenarios {
  expect_sheet(
    "Garoa,00:03:00,100,0,32,0\nMix,62:00,120,0,32,0\nNoite,1:02:30,140,0,32,0\n",
    "warmup 3:00\nflat 1:02:00\nclimb 1:00:00\n",
    "--max-shift 0",
    """
          START     LENGTH    MOVED   CHANGE  ON      RPM        CUE
       0:00.000   3:00.000        0        0  phrase  100 beat   warmup    [Garoa]
       3:00.000  62:00.000        0        0  phrase  120 beat!  flat      [Mix]
      65:00.000  60:00.000        0        0  phrase   70 half   climb     [Noite]

      Class     125:00.000, as planned
      Effort    122:00.000, as planned
      Recovery   0:00.000, as planned
      Sprints   0 of 0 start on a phrase
      All cues  3 of 3 start on a phrase
      A ! means that neither the beat nor half of it is in the interval's rpm range.

      """,
  )
}

test "reads a workout that was saved on Windows" with scenarios {
  with_tool(() => {
    write_file("class", "\u{feff}" + class.replace("\n", "\r\n") + each("", "\r\n"))
    expect run_command("songs class") == CommandResult { stdout: expected_sheet }
  })
}

test "a workout whose lines end in a lone CR isn't taken for one interval" with scenarios {
  with_tool(() => {
    outcome = run_command("songs", input: "warmup 1:00\rsprint 0:30\rcooldown 0:30\r")
    expect outcome.stdout == "" and outcome.exit_code == 1
    expect outcome.stderr.contains("line 1: {odd_line_break}")
  })
}

test "a line that ends in a form feed is refused, with or without a comment" with scenarios {
  with_tool(() => {
    write_songs("Sé,9:00,120,0,32,0\n")
    expect run_command("songs", input: "# Monday\nsprint 0:30\u{c}{each(" # note", "")}\n")
      == refusal(1, "standard input: line 2: {odd_line_break}")
  })
}

test "an odd line break is refused at either end of any line, even one with no ending"
    with scenarios {
  odd = each("\r", "\u{b}", "\u{c}", "\u{85}", "\u{2028}", "\u{2029}")
  with_tool(() => {
    for line in ["sprint 0:30", "sprint 0:30 # note", "# note", " ", ""] {
      for written in ["{odd}{line} \n", "{line}{odd}\r\n", "{line}{odd}"] {
        expect run_command("songs", input: "warmup 1:00\n{written}")
          == refusal(1, "standard input: line 2: {odd_line_break}")
      }
    }
  })
}

// These are all the ways that Unicode has to end a line.
test "however a line ends, the next one is read or the workout is refused" (seed: u64)
    with scenarios {
  set_time_limit(120s)
  ending = each("\n", "\r\n", "\r", "\u{b}", "\u{c}", "\u{85}", "\u{2028}", "\u{2029}")
  var rng = random.new(seed)
  var lines = classes.draw(edit rng, 3).workout_file().lines().map(line => "{line}")
  lines.insert(rng.below(4), "# A comment")
  cut = 1 + rng.below(3)
  written = lines[..cut].join("\n") + ending + lines[cut..].join("\n")
  with_tool(() => {
    expect run_command("songs", input: written)
      == if ending.ends_with("\n") {
        CommandResult { stdout: run_command("songs", input: lines.join("\n")).stdout }
      } else {
        refusal(1, "standard input: line {cut}: {odd_line_break}")
      }
  })
}

test "a setting without its = is refused" with scenarios {
  with_tool(() => {
    write_songs("Garoa,3:00,100,0,32,0\n")
    for setting in ["min 0:30", "min:30", "rpm 60-70"] {
      workout = "sprint 0:32\nrecovery 0:32 {setting}\nsprint 0:30\ncooldown 1:00\n"
      expect run_command("songs", input: workout)
        == refusal(1, "standard input: line 2: {needs_equals}")
    }

    for workout in ["recovery 0:32 min 0:30\nsprint 0:30\n", "climb 1:00 Subida RPM: 60-70\n"] {
      expect run_command("songs", input: workout)
        == refusal(1, "standard input: line 1: {needs_equals}")
    }
  })
}

test "a length in minutes isn't taken for seconds" with scenarios {
  with_tool(() => {
    for line in ["warmup 5 min", "warmup 5 Minutos, leve"] {
      expect run_command("songs", input: "{line}\nsprint 0:30\n")
        == refusal(1, "standard input: line 1: {length_is_seconds}")
    }
  })
}

test "a minimum with a point for its colon isn't taken for seconds" with scenarios {
  with_tool(() => {
    write_songs("Serra,9:00,140,0,32,0\n")
    for minimum in ["1.00", "0.45", "1,00", "1"] {
      workout = "recovery 1:00 min={minimum}\nsprint 0:32\ncooldown 1:00\n"
      expect run_command("songs", input: workout)
        == refusal(1, "standard input: line 1: {minimum_is_seconds}")
    }
  })
}

test "ten plain seconds are a fair minimum, and fewer are a fair length" with scenarios {
  expect_sheet(
    "Sé,9:00,120,0,32,0",
    "recovery 0:24 min=10\r\n\r\nsprint 7.5 min=0:05 # min=1.00\r\ncooldown 1:00",
    "--max-shift 0",
    """
          START     LENGTH    MOVED   CHANGE  ON      RPM        CUE
       0:00.000   0:24.000        0        0  phrase   60 half   recovery  [Sé]
       0:24.000   0:07.500        0        0  beat    120 beat   sprint    [Sé]
       0:31.500   1:00.000        0        0  beat     60 half   cooldown  [Sé]

      Class      1:31.500, as planned
      Effort     0:07.500, as planned
      Recovery   0:24.000, as planned
      Sprints   0 of 1 start on a phrase
      All cues  1 of 3 start on a phrase

      """,
  )
}

const one_song = "Sé,10:00,120,0,32,0"

test "a label that only looks like a setting or a unit stays" with scenarios {
  expect_sheet(
    one_song,
    """
      warmup 5:00 min
      sprint 20 Minha vez
      flat 48 Hold 90 rpm min=40
      sprint 32 Sprint #2
      climb 60 Last min
      """,
    "--max-shift 0",
    """
          START     LENGTH    MOVED   CHANGE  ON      RPM        CUE
       0:00.000   5:00.000        0        0  phrase   60 half   warmup    min [Sé]
       5:00.000   0:20.000        0        0  beat    120 beat   sprint    Minha vez [Sé]
       5:20.000   0:48.000        0        0  phrase  120 beat!  flat      Hold 90 rpm [Sé]
       6:08.000   0:32.000        0        0  phrase  120 beat   sprint    Sprint #2 [Sé]
       6:40.000   1:00.000        0        0  phrase   60 half   climb     Last min [Sé]

      Class      7:40.000, as planned
      Effort     2:40.000, as planned
      Recovery   0:00.000, as planned
      Sprints   1 of 2 start on a phrase
      All cues  4 of 5 start on a phrase
      A ! means that neither the beat nor half of it is in the interval's rpm range.

      """,
  )
}

test "a note at the end of a line doesn't change its interval" with scenarios {
  expect_sheet(
    one_song,
    "recovery 0:22 # was min=10\nsprint 0:30 Sprint #2 # rpm 60-70, x=1\n",
    "--max-shift 7",
    """
          START     LENGTH    MOVED   CHANGE  ON      RPM        CUE
       0:00.000   0:22.000        0        0  phrase   60 half   recovery  [Sé]
       0:22.000   0:30.000        0        0  beat    120 beat   sprint    Sprint #2 [Sé]

      Class      0:52.000, as planned
      Effort     0:30.000, as planned
      Recovery   0:22.000, as planned
      Sprints   0 of 1 start on a phrase
      All cues  1 of 2 start on a phrase

      """,
  )
}

test "a no-break space in a workout is a plain space" with scenarios {
  expect_sheet(
    one_song,
    "sprint\u{a0}0:32\u{a0}Vamos\u{a0}lá\nrecovery\u{202f}0:32 Água\u{a0}rpm=110-120\u{a0}#\u{a0}min 5\n",
    "--max-shift 0",
    """
          START     LENGTH    MOVED   CHANGE  ON      RPM        CUE
       0:00.000   0:32.000        0        0  phrase  120 beat   sprint    Vamos lá [Sé]
       0:32.000   0:32.000        0        0  phrase  120 beat   recovery  Água [Sé]

      Class      1:04.000, as planned
      Effort     0:32.000, as planned
      Recovery   0:32.000, as planned
      Sprints   1 of 1 start on a phrase
      All cues  2 of 2 start on a phrase

      """,
  )
}
