// The ready rows of --count-in, through the whole command.
import random
import server/scenarios { becomes_true, run_command, start_command, write_file }
import ../classes
import ../main { expect_sheet, required_columns, start_of, with_tool, write_songs }
import ../model

test "--count-in puts a ready row above a sprint, counted from where its cue moved to"
    with scenarios {
  expect_sheet(
    "Garoa,4:00,120,0,32,0",
    "warmup 0:30\nsprint 0:16 All out\ncooldown 0:50\n",
    "--count-in 8",
    """
          START     LENGTH    MOVED   CHANGE  ON      RPM        CUE
       0:00.000   0:32.000        0   +2.000  phrase   60 half   warmup    [Garoa]
       0:28.000                                       120 beat   ready     All out [Garoa]
       0:32.000   0:16.000   +2.000        0  phrase  120 beat   sprint    All out [Garoa]
       0:48.000   0:48.000   +2.000   -2.000  phrase   60 half   cooldown  [Garoa]

      Class      1:36.000, as planned
      Effort     0:16.000, as planned
      Recovery   0:00.000, as planned
      Sprints   1 of 1 start on a phrase
      All cues  3 of 3 start on a phrase

      """,
  )
}

test "a count-in is whole beats, a half rounds up, and the row has the sprint's speed"
    with scenarios {
  expect_sheet(
    "Paulista,4:00,128,0,32,0",
    """
      warmup 0:30
      sprint 0:15
      recovery 0:30
      sprint 0:15 rpm=60-70 Heavy
      recovery 0:30
      sprint 0:15 rpm=135-150
      cooldown 0:30
      """,
    "--max-shift 0 --count-in 2",
    """
          START     LENGTH    MOVED   CHANGE  ON      RPM        CUE
       0:00.000   0:30.000        0        0  phrase   64 half   warmup    [Paulista]
       0:29.062                                       128 beat   ready     [Paulista]
       0:30.000   0:15.000        0        0  phrase  128 beat   sprint    [Paulista]
       0:45.000   0:30.000        0        0  phrase   64 half   recovery  [Paulista]
       1:14.062                                        64 half   ready     Heavy [Paulista]
       1:15.000   0:15.000        0        0  phrase   64 half   sprint    Heavy [Paulista]
       1:30.000   0:30.000        0        0  phrase   64 half   recovery  [Paulista]
       1:59.062                                       128 beat!  ready     [Paulista]
       2:00.000   0:15.000        0        0  phrase  128 beat!  sprint    [Paulista]
       2:15.000   0:30.000        0        0  phrase   64 half   cooldown  [Paulista]

      Class      2:45.000, as planned
      Effort     0:45.000, as planned
      Recovery   1:00.000, as planned
      Sprints   3 of 3 start on a phrase
      All cues  7 of 7 start on a phrase
      A ! means that neither the beat nor half of it is in the interval's rpm range.

      """,
  )
}

test "a count-in stops at the row above, and a sprint after a sprint gets one" with scenarios {
  expect_sheet(
    "Serra,4:00,100,0,32,0",
    "warmup 0:48\nsprint 0:24\nrecovery 0:06\nsprint 0:18\nsprint 0:24 Again\ncooldown 0:30\n",
    "--max-shift 0 --count-in 16",
    """
          START     LENGTH    MOVED   CHANGE  ON      RPM        CUE
       0:00.000   0:48.000        0        0  phrase  100 beat   warmup    [Serra]
       0:38.400                                       100 beat   ready     [Serra]
       0:48.000   0:24.000        0        0  beat    100 beat   sprint    [Serra]
       1:12.000   0:06.000        0        0  beat     50 half!  recovery  [Serra]
       1:12.000                                       100 beat   ready     [Serra]
       1:18.000   0:18.000        0        0  beat    100 beat   sprint    [Serra]
       1:26.400                                       100 beat   ready     Again [Serra]
       1:36.000   0:24.000        0        0  phrase  100 beat   sprint    Again [Serra]
       2:00.000   0:30.000        0        0  beat     50 half   cooldown  [Serra]

      Class      2:30.000, as planned
      Effort     1:06.000, as planned
      Recovery   0:06.000, as planned
      Sprints   1 of 3 start on a phrase
      All cues  2 of 6 start on a phrase
      A ! means that neither the beat nor half of it is in the interval's rpm range.

      """,
  )
}

test "a count-in stops at a change of song" with scenarios {
  expect_sheet(
    "Garoa,1:04,96,4,32,0\nSé,2:00,120,0,32,0",
    "flat 1:02\nsprint 0:14\nrecovery 0:32\nsprint 0:16\ncooldown 0:30\n",
    "--max-shift 0 --count-in 8",
    """
          START     LENGTH    MOVED   CHANGE  ON      RPM        CUE
       0:00.000   1:02.000        0        0  phrase   96 beat   flat      [Garoa]
       1:00.000                                       120 beat!            [Sé]
       1:00.000                                       120 beat   ready     [Sé]
       1:02.000   0:14.000        0        0  beat    120 beat   sprint    [Sé]
       1:16.000   0:32.000        0        0  phrase   60 half   recovery  [Sé]
       1:44.000                                       120 beat   ready     [Sé]
       1:48.000   0:16.000        0        0  phrase  120 beat   sprint    [Sé]
       2:04.000   0:30.000        0        0  phrase   60 half   cooldown  [Sé]

      Class      2:34.000, as planned
      Effort     1:32.000, as planned
      Recovery   0:32.000, as planned
      Sprints   1 of 2 start on a phrase
      All cues  4 of 5 start on a phrase
      A ! means that neither the beat nor half of it is in the interval's rpm range.

      """,
  )
}

test "only a sprint gets a ready row, and not one that opens the class or has no music"
    with scenarios {
  expect_sheet(
    "Garoa,1:20,120,0,32,0",
    "sprint 0:16\nrecovery 0:16\nclimb 0:16\nsprint 0:16\nrecovery 0:26\nsprint 0:20\n",
    "--max-shift 0 --count-in 4",
    """
          START     LENGTH    MOVED   CHANGE  ON      RPM        CUE
       0:00.000   0:16.000        0        0  phrase  120 beat   sprint    [Garoa]
       0:16.000   0:16.000        0        0  phrase   60 half   recovery  [Garoa]
       0:32.000   0:16.000        0        0  phrase   60 half   climb     [Garoa]
       0:46.000                                       120 beat   ready     [Garoa]
       0:48.000   0:16.000        0        0  phrase  120 beat   sprint    [Garoa]
       1:04.000   0:26.000        0        0  phrase   60 half   recovery  [Garoa]
       1:20.000                                         -                  [no music]
       1:30.000   0:20.000        0        0  -         -        sprint    [no music]

      Class      1:50.000, as planned
      Effort     1:08.000, as planned
      Recovery   0:42.000, as planned
      Sprints   2 of 3 start on a phrase
      All cues  5 of 6 start on a phrase
      The playlist ends 0:30.000 before the class does.

      """,
  )
}

test "with --arrange, the new order's sheet gets the ready rows" with scenarios {
  expect_sheet(
    "Paulista,2:00,128,0,32\nGaroa,1:00,96,0,32\n",
    "warmup 1:00\nrecovery 0:30\nsprint 0:30\ncooldown 1:00\n",
    "--arrange --max-shift 0 --count-in 8",
    """
      PLAY      START  WAS  SONG
         1   0:00.000    2  [Garoa]
         2   1:00.000    1  [Paulista]
      Sprint time in range: 0:30.000 of 0:30.000, was 0:30.000
      Other time in range: 2:30.000 of 2:30.000, was 1:30.000

          START     LENGTH    MOVED   CHANGE  ON      RPM        CUE
       0:00.000   1:00.000        0        0  phrase   96 beat   warmup    [Garoa]
       1:00.000   0:30.000        0        0  phrase   64 half   recovery  [Paulista]
       1:26.250                                       128 beat   ready     [Paulista]
       1:30.000   0:30.000        0        0  phrase  128 beat   sprint    [Paulista]
       2:00.000   1:00.000        0        0  phrase   64 half   cooldown  [Paulista]

      Class      3:00.000, as planned
      Effort     0:30.000, as planned
      Recovery   0:30.000, as planned
      Sprints   1 of 1 start on a phrase
      All cues  4 of 4 start on a phrase

      """,
    columns: required_columns,
  )
}

test "a count-in of 0 adds no rows" with scenarios {
  expect_sheet(
    "Garoa,4:00,120,0,32,0",
    "warmup 0:30\nsprint 0:16 All out\ncooldown 0:50\n",
    "--count-in 0",
    """
          START     LENGTH    MOVED   CHANGE  ON      RPM        CUE
       0:00.000   0:32.000        0   +2.000  phrase   60 half   warmup    [Garoa]
       0:32.000   0:16.000   +2.000        0  phrase  120 beat   sprint    All out [Garoa]
       0:48.000   0:48.000   +2.000   -2.000  phrase   60 half   cooldown  [Garoa]

      Class      1:36.000, as planned
      Effort     0:16.000, as planned
      Recovery   0:00.000, as planned
      Sprints   1 of 1 start on a phrase
      All cues  3 of 3 start on a phrase

      """,
  )
}

test "a count-in is a whole number from 0 to 64" with scenarios {
  with_tool(() => {
    for beats in ["65", "-1", "1.5", "eight", ""] {
      outcome = run_command("songs class --count-in {beats}")
      expect outcome.exit_code == 2 and outcome.stdout == "" and outcome.stderr.contains("count-in")
    }

    expect run_command("songs class --count-in 64").stdout.contains("\n 0:32.000    ")
  })
}

test "a sprint that starts with a new song gets its whole count-in" with scenarios {
  expect_sheet(
    "Garoa,1:00,120,0,32,0\nSé,3:00,120,0,32,0",
    "warmup 1:00\nsprint 0:30\ncooldown 1:00\n",
    "--count-in 8",
    """
          START     LENGTH    MOVED   CHANGE  ON      RPM        CUE
       0:00.000   1:00.000        0        0  phrase   60 half   warmup    [Garoa]
       0:56.000                                       120 beat   ready     [Sé]
       1:00.000   0:32.000        0   +2.000  phrase  120 beat   sprint    [Sé]
       1:32.000   0:58.000   +2.000   -2.000  phrase   60 half   cooldown  [Sé]

      Class      2:30.000, as planned
      Effort     0:32.000, +2.000 s from the plan
      Recovery   0:00.000, as planned
      Sprints   1 of 1 start on a phrase
      All cues  3 of 3 start on a phrase

      """,
  )
}

test "a count-in into a new song is at that song's tempo, and stops at the row above"
    with scenarios {
  expect_sheet(
    "Garoa,1:00,96,0,32,0\nPaulista,1:00.4,128,0,32,0.4\nSé,2:00,120,0,32,0",
    "warmup 1:00.4\nsprint 0:58.125 Vamos\nrecovery 0:01.875\nsprint 0:32\ncooldown 0:30\n",
    "--max-shift 0 --count-in 8",
    """
          START     LENGTH    MOVED   CHANGE  ON      RPM        CUE
       0:00.000   1:00.400        0        0  phrase   96 beat   warmup    [Garoa]
       0:56.650                                       128 beat   ready     Vamos [Paulista]
       1:00.400   0:58.125        0        0  phrase  128 beat   sprint    Vamos [Paulista]
       1:58.525   0:01.875        0        0  beat     64 half   recovery  [Paulista]
       1:58.525                                       120 beat   ready     [Sé]
       2:00.400   0:32.000        0        0  phrase  120 beat   sprint    [Sé]
       2:32.400   0:30.000        0        0  phrase   60 half   cooldown  [Sé]

      Class      3:02.400, as planned
      Effort     1:30.125, as planned
      Recovery   0:01.875, as planned
      Sprints   2 of 2 start on a phrase
      All cues  4 of 5 start on a phrase

      """,
  )
}

// The sprint is at 1:00, and its eight beats start at 0:56.
test "a ready row doesn't wait for the sprint's song to begin" with scenarios {
  (garoa, intro) = each(
    ("1:00,96,0", "0"),   // The sprint starts with the song.
    ("1:00,96,3", "3"),   // The song comes in under the one before it.
    ("0:58,96,0", "10"),  // The sprint is in its intro.
    ("1:00,96,3.999", "3.999"),
    ("1:00,96,4", "4"),
    ("1:00,96,8", "8"),
  )

  with_tool(() => {
    write_songs("Garoa,{garoa},32,0\nSé,2:00,120,0,32,{intro}")
    outcome = run_command("songs --max-shift 0 --count-in 8", input: "flat 1:00\nsprint 0:16")
    expect model.unpadded(outcome.stdout)[2] == "0:56.000 120 beat ready [Sé]"
  })
}

test "a count-in only adds ready rows, in order of time and with their sprints' songs" (seed: u64)
    with scenarios {
  set_time_limit(120s)
  var rng = random.new(seed)
  interval_count = 2 + rng.below(9)
  drawn = classes.draw(edit rng, interval_count)
  command = "songs class --lookahead {1 + rng.below(3)} {drawn.options()}"
  count_in = 1 + rng.below(64)
  with_tool(() => {
    write_file("songs", drawn.playlist_file())
    write_file("class", drawn.workout_file())
    outcome = run_command("{command} --count-in {count_in}")
    expect outcome.exit_code == 0 and outcome.stderr == ""

    others = outcome.stdout.lines().filter(line => not line.contains(" ready "))
    expect others.join("\n") + "\n" == run_command(command).stdout

    lines = model.unpadded(outcome.stdout)
    rows = lines.filter(line => line.ends_with("]"))
    expect rows.map(start_of).is_sorted()
    for i, row in rows {
      if not row.contains(" ready ") { continue }

      // Its song is playing by the time that the sprint starts.
      expect model.play(drawn.songs).any(heard => {
        row.ends_with("[{heard.song.title}]") and heard.start <= start_of(rows[i + 1]) < heard.end
      })
    }

    cues = rows.filter(row => row.contains(" Cue ") and not row.contains(" ready "))
    times = cues.map(start_of) + [drawn.intervals.sum(interval => Int(interval.length))]
    expect lines == model.sheet(drawn.songs, drawn.intervals, times, count_in)
  })
}

test "a ready row is printed with its sprint, as the workout is read" with scenarios {
  with_tool(() => {
    process = start_command("songs --lookahead 1 --count-in 8")
    process.type_text("warmup 60\nsprint 30\n")
    expect becomes_true(1s, () => process.stdout().contains("warmup"))
    expect not process.stdout().contains("ready")
    process.type_text("recovery 30\n")
    expect becomes_true(1s, () => process.stdout().contains("sprint"))
    expect process.stdout().contains("ready")
    process.close_input()
    expect process.wait_for_exit(1s) == 0
  })
}
