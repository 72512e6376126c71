// The sheet's rows, with their times, songs and speeds, through the whole command.
import random
import server/scenarios { run_command, write_file }
import ../classes
import ../main { expect_sheet, required_columns, start_of, with_tool }
import ../model

test "a sprint that ran long is repaid by a later one" with scenarios {
  expect_sheet(
    "Sé,10:00,120,0,16\n",
    "warmup 1:04\nsprint 0:29\nrecovery 0:35\nsprint 0:28\ncooldown 1:00\n",
    "",
    """
          START     LENGTH    MOVED   CHANGE  ON      RPM        CUE
       0:00.000   1:04.000        0        0  phrase   60 half   warmup    [Sé]
       1:04.000   0:32.000        0   +3.000  phrase  120 beat   sprint    [Sé]
       1:36.000   0:32.000   +3.000   -3.000  phrase   60 half   recovery  [Sé]
       2:08.000   0:24.000        0   -4.000  phrase  120 beat   sprint    [Sé]
       2:32.000   1:04.000   -4.000   +4.000  phrase   60 half   cooldown  [Sé]

      Class      3:36.000, as planned
      Effort     0:56.000, -1.000 s from the plan
      Recovery   0:32.000, -3.000 s from the plan
      Sprints   2 of 2 start on a phrase
      All cues  5 of 5 start on a phrase

      """,
    columns: required_columns,
  )
}

test "a recovery starts early, so that it's whole and the sprint is on a phrase" with scenarios {
  expect_sheet(
    "Sé,10:00,120,0,32\n",
    "warmup 0:48\nrecovery 0:19 min=0:19\nsprint 0:32\ncooldown 1:00\n",
    "",
    """
          START     LENGTH    MOVED   CHANGE  ON      RPM        CUE
       0:00.000   0:45.000        0   -3.000  phrase   60 half   warmup    [Sé]
       0:45.000   0:19.000   -3.000        0  beat     60 half   recovery  [Sé]
       1:04.000   0:32.000   -3.000        0  phrase  120 beat   sprint    [Sé]
       1:36.000   1:03.000   -3.000   +3.000  phrase   60 half   cooldown  [Sé]

      Class      2:39.000, as planned
      Effort     0:32.000, as planned
      Recovery   0:19.000, as planned
      Sprints   1 of 1 start on a phrase
      All cues  3 of 4 start on a phrase

      """,
    columns: required_columns,
  )
}

test "a cue in a long intro takes the next song and its speed, with no second row" with scenarios {
  rows = "Garoa,3:00,100,0,32,0\nSé,3:00,120,0,32,26"
  expect_sheet(
    rows,
    "flat 3:12\nsprint 0:30\ncooldown 2:00",
    "",
    """
          START     LENGTH    MOVED   CHANGE  ON      RPM        CUE
       0:00.000   3:12.000        0        0  phrase  100 beat   flat      [Garoa]
       3:12.000   0:30.000        0        0  -       120 beat   sprint    [Sé]
       3:42.000   2:00.000        0        0  phrase   60 half   cooldown  [Sé]

      Class      5:42.000, as planned
      Effort     3:42.000, as planned
      Recovery   0:00.000, as planned
      Sprints   0 of 1 start on a phrase
      All cues  2 of 3 start on a phrase

      """,
  )
}

test "a song has ended from the millisecond that its length runs out" with scenarios {
  rows = "Garoa,3:00,100,0,32,0\nSé,3:00,120,0,32,26"
  expect_sheet(
    rows,
    "flat 3:00\nsprint 0:42\ncooldown 2:00",
    "--max-shift 0",
    """
          START     LENGTH    MOVED   CHANGE  ON      RPM        CUE
       0:00.000   3:00.000        0        0  phrase  100 beat   flat      [Garoa]
       3:00.000   0:42.000        0        0  -       120 beat   sprint    [Sé]
       3:42.000   2:00.000        0        0  phrase   60 half   cooldown  [Sé]

      Class      5:42.000, as planned
      Effort     3:42.000, as planned
      Recovery   0:00.000, as planned
      Sprints   0 of 1 start on a phrase
      All cues  2 of 3 start on a phrase

      """,
  )
}

test "a cue in a song's last millisecond keeps it until the next song's first beat" with scenarios {
  rows = "Garoa,3:00,100,0,32,0\nSé,3:00,120,0,32,26"
  expect_sheet(
    rows,
    "flat 2:59.999\nsprint 0:42.001\ncooldown 2:00",
    "--max-shift 0",
    """
          START     LENGTH    MOVED   CHANGE  ON      RPM        CUE
       0:00.000   2:59.999        0        0  phrase  100 beat   flat      [Garoa]
       2:59.999   0:42.001        0        0  -       100 beat   sprint    [Garoa]
       3:26.000                                       120 beat             [Sé]
       3:42.000   2:00.000        0        0  phrase   60 half   cooldown  [Sé]

      Class      5:42.000, as planned
      Effort     3:42.000, as planned
      Recovery   0:00.000, as planned
      Sprints   0 of 1 start on a phrase
      All cues  2 of 3 start on a phrase

      """,
  )
}

test "a song leads through an overlap while it still plays, and no longer" with scenarios {
  rows = "Garoa,3:00,100,6,32,0\nSé,3:00,120,0,32,20"
  expect_sheet(
    rows,
    "flat 2:56\nsprint 0:08\nrecovery 0:10\nsprint 0:32",
    "--max-shift 0",
    """
          START     LENGTH    MOVED   CHANGE  ON      RPM        CUE
       0:00.000   2:56.000        0        0  phrase  100 beat   flat      [Garoa]
       2:56.000   0:08.000        0        0  -       100 beat   sprint    [Garoa]
       3:04.000   0:10.000        0        0  -        60 half   recovery  [Sé]
       3:14.000   0:32.000        0        0  phrase  120 beat   sprint    [Sé]

      Class      3:46.000, as planned
      Effort     3:36.000, as planned
      Recovery   0:10.000, as planned
      Sprints   1 of 2 start on a phrase
      All cues  2 of 4 start on a phrase

      """,
  )
}

test "an interval that began under the old song shows the new one at its first beat"
    with scenarios {
  rows = "Garoa,3:00,100,0,32,0\nSé,3:00,120,0,32,26"
  expect_sheet(
    rows,
    "warmup 1:00\nclimb 3:00 rpm=50-70",
    "--max-shift 0",
    """
          START     LENGTH    MOVED   CHANGE  ON      RPM        CUE
       0:00.000   1:00.000        0        0  phrase  100 beat   warmup    [Garoa]
       1:00.000   3:00.000        0        0  beat     50 half   climb     [Garoa]
       3:26.000                                        60 half             [Sé]

      Class      4:00.000, as planned
      Effort     3:00.000, as planned
      Recovery   0:00.000, as planned
      Sprints   0 of 0 start on a phrase
      All cues  1 of 2 start on a phrase

      """,
  )
}

test "a song that has ended brings no ! to the sheet" with scenarios {
  rows = "Garoa,3:00,140,0,32,0\nSé,3:00,120,0,32,26"
  expect_sheet(
    rows,
    "climb 3:12\nsprint 0:30",
    "",
    """
          START     LENGTH    MOVED   CHANGE  ON      RPM        CUE
       0:00.000   3:12.000        0        0  phrase   70 half   climb     [Garoa]
       3:12.000   0:30.000        0        0  -       120 beat   sprint    [Sé]

      Class      3:42.000, as planned
      Effort     3:42.000, as planned
      Recovery   0:00.000, as planned
      Sprints   0 of 1 start on a phrase
      All cues  1 of 2 start on a phrase

      """,
  )
}

test "a cue in an intro gets that song's !, and a row for each later change" with scenarios {
  rows = "Garoa,1:00,120,0,32,0\nSé,1:00,96,0,32,30\nLuz,0:40,140,0,32,10"
  expect_sheet(
    rows,
    "climb 1:15\nclimb 1:35",
    "",
    """
          START     LENGTH    MOVED   CHANGE  ON      RPM        CUE
       0:00.000   1:15.000        0        0  phrase   60 half   climb     [Garoa]
       1:15.000   1:35.000        0        0  -        48 half!  climb     [Sé]
       2:10.000                                        70 half             [Luz]
       2:40.000                                         -                  [no music]

      Class      2:50.000, as planned
      Effort     2:50.000, as planned
      Recovery   0:00.000, as planned
      Sprints   0 of 0 start on a phrase
      All cues  1 of 2 start on a phrase
      The playlist ends 0:10.000 before the class does.
      A ! means that neither the beat nor half of it is in the interval's rpm range.

      """,
  )
}

test "a sprint on a song's first beat isn't pulled onto the end of the one before" with scenarios {
  expect_sheet(
    "Serra,1:05,150,0,32,0\nSé,3:00,120,0,32,0",
    "warmup 1:05\nsprint 0:35\ncooldown 1:00\n",
    "",
    """
          START     LENGTH    MOVED   CHANGE  ON      RPM        CUE
       0:00.000   1:05.000        0        0  phrase   75 half   warmup    [Serra]
       1:05.000   0:32.000        0   -3.000  phrase  120 beat   sprint    [Sé]
       1:37.000   1:03.000   -3.000   +3.000  phrase   60 half   cooldown  [Sé]

      Class      2:40.000, as planned
      Effort     0:32.000, -3.000 s from the plan
      Recovery   0:00.000, as planned
      Sprints   1 of 1 start on a phrase
      All cues  3 of 3 start on a phrase

      """,
  )
}

test "a phrase start counts only if its eighth beat comes before the song ends" with scenarios {
  expect_sheet(
    "Garoa,1:07.5,120,0,32,0\nLuz,1:07.501,120,0,32,0\nSé,3:00,120,0,32,0",
    "warmup 1:04\nsprint 0:19.5\nrecovery 0:48\nsprint 0:19.501\ncooldown 1:00\n",
    "--max-shift 0",
    """
          START     LENGTH    MOVED   CHANGE  ON      RPM        CUE
       0:00.000   1:04.000        0        0  phrase   60 half   warmup    [Garoa]
       1:04.000   0:19.500        0        0  beat    120 beat   sprint    [Garoa]
       1:07.500                                       120 beat             [Luz]
       1:23.500   0:48.000        0        0  phrase   60 half   recovery  [Luz]
       2:11.500   0:19.501        0        0  phrase  120 beat   sprint    [Luz]
       2:15.001                                       120 beat             [Sé]
       2:31.001   1:00.000        0        0  phrase   60 half   cooldown  [Sé]

      Class      3:31.001, as planned
      Effort     0:39.001, as planned
      Recovery   0:48.000, as planned
      Sprints   1 of 2 start on a phrase
      All cues  4 of 5 start on a phrase

      """,
  )
}

test "a phrase needs eight beats in an overlap, in fours and in the last song too" with scenarios {
  expect_sheet(
    "Garoa,1:12,120,6,32,0\nSé,0:34,120,0,4,0",
    "warmup 1:04\nclimb 0:30\nrecovery 0:02\nclimb 0:02\ncooldown 0:02\n",
    "--max-shift 0",
    """
          START     LENGTH    MOVED   CHANGE  ON      RPM        CUE
       0:00.000   1:04.000        0        0  phrase   60 half   warmup    [Garoa]
       1:04.000   0:30.000        0        0  beat     60 half   climb     [Garoa]
       1:06.000                                        60 half             [Sé]
       1:34.000   0:02.000        0        0  phrase   60 half   recovery  [Sé]
       1:36.000   0:02.000        0        0  phrase   60 half   climb     [Sé]
       1:38.000   0:02.000        0        0  beat     60 half   cooldown  [Sé]

      Class      1:40.000, as planned
      Effort     0:32.000, as planned
      Recovery   0:02.000, as planned
      Sprints   0 of 0 start on a phrase
      All cues  3 of 5 start on a phrase

      """,
  )
}

test "a label can't send control codes to the terminal" with scenarios {
  with_tool(() => {
    expect run_command("songs", input: "flat 30 a\u{1b}[2J").stdout.contains("a\u{fffd}[2J")
  })
}

test "a drawn class keeps every rule, and its whole sheet follows from its cues' times" (seed: u64)
    with scenarios {
  set_time_limit(120s)
  var rng = random.new(seed)
  interval_count = 1 + rng.below(10)
  drawn = classes.draw(edit rng, interval_count)
  command = "songs --lookahead {1 + rng.below(6)} {drawn.options()}"
  with_tool(() => {
    write_file("songs", drawn.playlist_file())
    outcome = run_command(command, input: drawn.workout_file())
    expect outcome.exit_code == 0 and outcome.stderr == ""

    lines = model.unpadded(outcome.stdout)
    starts = lines.filter(line => line.contains(" Cue ")).map(start_of)
    expect starts.size == interval_count

    times = starts + [drawn.intervals.sum(interval => Int(interval.length))]
    expect model.is_legal(drawn.intervals, times, drawn.limits)
    expect lines == model.sheet(drawn.songs, drawn.intervals, times)
  })
}
