// The options that set the limits and the lookahead, through the whole command.
import server/scenarios { becomes_true, run_command, start_command }
import ../main { required_columns, with_tool, write_songs }

// Returns when the sprint starts and how long it lasts.
fn sprint(options: Str) -> Text {
  sheet = run_command("songs class {options}").stdout
  row = sheet.lines().first_where(line => line.contains(" sprint ")) else panic("it has a sprint")
  row.words().list()[..2].join(" ")
}

test "each limit has its option" with scenarios {
  with_tool(() => {
    expect sprint("--max-shift 4") == "1:04.000 0:26.000"
    expect sprint("--max-shift 3,9") == "1:00.000 0:30.000"
    expect sprint("--max-drift 0") == "1:04.000 0:30.000"
    expect sprint("--flex 0") == "1:04.000 0:30.000"
  })
}

test "each default limit lets a cue just reach a phrase, and go no further" with scenarios {
  (options, reaching, falling_short) = each(
    ("", "warmup 90", "warmup 89.999"),
    ("--max-shift 30", "flat 90", "flat 89.999"),
    ("--max-shift 30 --max-drift 30", "flat 80", "flat 79.999"),
  )

  with_tool(() => {
    write_songs("Garoa,5:00,60,0,100", required_columns)
    for (first, hits) in [(reaching, 2), (falling_short, 1)] {
      outcome = run_command("songs {options}", input: "{first}\ncooldown 200")
      expect outcome.stdout.contains("All cues  {hits} of 2")
    }
  })
}

test "the default lookahead is four cues" with scenarios {
  with_tool(() => {
    expect run_command("songs", input: "flat 16\n".repeat(5) + "jog").stdout.count("flat") == 1
  })
}

test "an interval is printed once the lookahead has been read, and not before" with scenarios {
  with_tool(() => {
    process = start_command("songs --lookahead 2")
    process.type_text("warmup 60\nsprint 30\n")
    expect not becomes_true(1s, () => not process.stdout().is_empty())
    process.type_text("recovery 30\n")
    expect becomes_true(1s, () => process.stdout().contains("warmup"))
    expect not process.stdout().contains("sprint")
    process.close_input()
    expect process.wait_for_exit(1s) == 0
  })
}
