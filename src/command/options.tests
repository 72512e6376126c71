// The options that set the limits and the lookahead, through the whole command.
import server/scenarios { becomes_true, run_command, start_command }
import ../main { expect_sheet, required_columns, with_tool, write_songs }

// Returns when the sprint starts and how long it lasts.
fn sprint(options: Str) -> Text {
  sheet = run_command("songs class {options}").stdout
  row = sheet.lines().first_where(line => line.contains(" sprint ")) else panic("it has a sprint")
  row.words().list()[..2].join(" ")
}

test "each limit has its option" with scenarios {
  with_tool(() => {
    expect sprint("--max-shift 4") == "1:04.000 0:26.000"
    expect sprint("--max-shift 3,9") == "1:00.000 0:30.000"
    expect sprint("--max-drift 0") == "1:04.000 0:30.000"
    expect sprint("--flex 0") == "1:04.000 0:30.000"
  })
}

test "with --flex 0, a sprint moves whole" with scenarios {
  expect_sheet(
    "Sé,10:00,120,0,32\n",
    "warmup 1:00\nsprint 0:20\ncooldown 1:00 min=0:30\n",
    "--flex 0",
    """
          START     LENGTH    MOVED   CHANGE  ON      RPM        CUE
       0:00.000   1:04.000        0   +4.000  phrase   60 half   warmup    [Sé]
       1:04.000   0:20.000   +4.000        0  phrase  120 beat   sprint    [Sé]
       1:24.000   0:56.000   +4.000   -4.000  beat     60 half   cooldown  [Sé]

      Class      2:20.000, as planned
      Effort     0:20.000, as planned
      Recovery   0:00.000, as planned
      Sprints   1 of 1 start on a phrase
      All cues  2 of 3 start on a phrase

      """,
    columns: required_columns,
  )
}

test "with --max-drift 0, a flat leaves the beat so that the sprint is on a phrase" with scenarios {
  expect_sheet(
    "Paulista,10:00,128,0,32\n",
    "warmup 1:02\nflat 0:40\nsprint 0:30\ncooldown 1:00\n",
    "--max-drift 0",
    """
          START     LENGTH    MOVED   CHANGE  ON      RPM        CUE
       0:00.000   1:05.000        0   +3.000  phrase   64 half   warmup    [Paulista]
       1:05.000   0:40.000   +3.000        0  -        64 half!  flat      [Paulista]
       1:45.000   0:30.000   +3.000        0  phrase  128 beat   sprint    [Paulista]
       2:15.000   0:57.000   +3.000   -3.000  phrase   64 half   cooldown  [Paulista]

      Class      3:12.000, as planned
      Effort     1:10.000, as planned
      Recovery   0:00.000, as planned
      Sprints   1 of 1 start on a phrase
      All cues  3 of 4 start on a phrase
      A ! means that neither the beat nor half of it is in the interval's rpm range.

      """,
    columns: required_columns,
  )
}

test "each default limit lets a cue just reach a phrase, and go no further" with scenarios {
  (options, reaching, falling_short) = each(
    ("", "warmup 90", "warmup 89.999"),
    ("--max-shift 30", "flat 90", "flat 89.999"),
    ("--max-shift 30 --max-drift 30", "flat 80", "flat 79.999"),
  )

  with_tool(() => {
    write_songs("Garoa,5:00,60,0,100", required_columns)
    for (first, hits) in [(reaching, 2), (falling_short, 1)] {
      outcome = run_command("songs {options}", input: "{first}\ncooldown 200")
      expect outcome.stdout.contains("All cues  {hits} of 2")
    }
  })
}

test "the default lookahead is four cues" with scenarios {
  with_tool(() => {
    expect run_command("songs", input: "flat 16\n".repeat(5) + "jog").stdout.count("flat") == 1
  })
}

test "an interval is printed once the lookahead has been read, and not before" with scenarios {
  with_tool(() => {
    process = start_command("songs --lookahead 2")
    process.type_text("warmup 60\nsprint 30\n")
    expect not becomes_true(1s, () => not process.stdout().is_empty())
    process.type_text("recovery 30\n")
    expect becomes_true(1s, () => process.stdout().contains("warmup"))
    expect not process.stdout().contains("sprint")
    process.close_input()
    expect process.wait_for_exit(1s) == 0
  })
}
