// The order that --arrange chooses and prints, through the whole command.
import random
import server/scenarios { CommandResult, run_command, write_file }
import ../classes
import ../main {
  columns_with_intro, expect_sheet, expected_sheet, refusal, required_columns, with_tool,
  write_songs,
}
import ../model

test "--arrange prints the best order, and then its sheet" with scenarios {
  expect_sheet(
    """
      Sé,1:04,120,0,32,0
      Serra,1:36,140,0,32,0
      Garoa,1:00,96,0,32,0
      """,
    "warmup 1:00\nsprint 0:32\nrecovery 0:32\nclimb 1:36\n",
    "--arrange",
    """
      PLAY      START  WAS  SONG
         1   0:00.000    3  [Garoa]
         2   1:00.000    1  [Sé]
         3   2:04.000    2  [Serra]
      Sprint time in range: 0:32.000 of 0:32.000, was 0:04.000
      Other time in range: 3:08.000 of 3:08.000, was 2:08.000

          START     LENGTH    MOVED   CHANGE  ON      RPM        CUE
       0:00.000   1:00.000        0        0  phrase   96 beat   warmup    [Garoa]
       1:00.000   0:32.000        0        0  phrase  120 beat   sprint    [Sé]
       1:32.000   0:32.000        0        0  phrase   60 half   recovery  [Sé]
       2:04.000   1:36.000        0        0  phrase   70 half   climb     [Serra]

      Class      3:40.000, as planned
      Effort     2:08.000, as planned
      Recovery   0:32.000, as planned
      Sprints   1 of 1 start on a phrase
      All cues  4 of 4 start on a phrase

      """,
  )
}

test "a kept song stays at its place in the list" with scenarios {
  expect_sheet(
    """
      Abertura;YES;1:00;120;0;32
      Garoa;no;1:00;96;0;32
      Serra;yes;1:00;140;0;32
      Paulista;;1:00;128;0;32
      """,
    "flat 1:00\nsprint 1:00\nsprint 1:00\nflat 1:00\n",
    "--arrange --max-shift 0",
    """
      PLAY      START  WAS  SONG
         1   0:00.000    1  [Abertura]
         2   1:00.000    4  [Paulista]
         3   2:00.000    3  [Serra]
         4   3:00.000    2  [Garoa]
      Sprint time in range: 1:00.000 of 2:00.000, was 0:00.000
      Other time in range: 1:00.000 of 2:00.000, was 0:00.000

          START     LENGTH    MOVED   CHANGE  ON      RPM        CUE
       0:00.000   1:00.000        0        0  phrase  120 beat!  flat      [Abertura]
       1:00.000   1:00.000        0        0  phrase  128 beat   sprint    [Paulista]
       2:00.000   1:00.000        0        0  phrase  140 beat!  sprint    [Serra]
       3:00.000   1:00.000        0        0  phrase   96 beat   flat      [Garoa]

      Class      4:00.000, as planned
      Effort     4:00.000, as planned
      Recovery   0:00.000, as planned
      Sprints   2 of 2 start on a phrase
      All cues  4 of 4 start on a phrase
      A ! means that neither the beat nor half of it is in the interval's rpm range.

      """,
    columns: "title;keep;length;bpm;overlap;phrase",
  )
}

test "sprint time comes first, and songs after the class are spare" with scenarios {
  expect_sheet(
    """
      Garoa,2:00,96,0,32,0
      Sé,2:00,120,0,32,0
      Serra,2:00,140,0,32,0
      """,
    "flat 1:50\nsprint 0:10 rpm=135-145\n",
    "--arrange --max-shift 0",
    """
      PLAY      START  WAS  SONG
         1   0:00.000    3  [Serra]
         2      spare    1  [Garoa]
         3      spare    2  [Sé]
      Sprint time in range: 0:10.000 of 0:10.000, was 0:00.000
      Other time in range: 0:00.000 of 1:50.000, was 1:50.000

          START     LENGTH    MOVED   CHANGE  ON      RPM        CUE
       0:00.000   1:50.000        0        0  phrase   70 half!  flat      [Serra]
       1:50.000   0:10.000        0        0  -       140 beat   sprint    [Serra]

      Class      2:00.000, as planned
      Effort     2:00.000, as planned
      Recovery   0:00.000, as planned
      Sprints   0 of 1 start on a phrase
      All cues  1 of 2 start on a phrase
      A ! means that neither the beat nor half of it is in the interval's rpm range.

      """,
  )
}

test "my order stays if none is better, and no music isn't in range" with scenarios {
  expect_sheet(
    """
      Sé,1:00,120,0,32,0
      Paulista,1:00,128,0,32,0
      """,
    "recovery 1:00\nsprint 1:30\n",
    "--arrange --max-shift 0",
    """
      PLAY      START  WAS  SONG
         1   0:00.000    1  [Sé]
         2   1:00.000    2  [Paulista]
      Sprint time in range: 1:00.000 of 1:30.000, was 1:00.000
      Other time in range: 1:00.000 of 1:00.000, was 1:00.000

          START     LENGTH    MOVED   CHANGE  ON      RPM        CUE
       0:00.000   1:00.000        0        0  phrase   60 half   recovery  [Sé]
       1:00.000   1:30.000        0        0  phrase  128 beat   sprint    [Paulista]
       2:00.000                                         -                  [no music]

      Class      2:30.000, as planned
      Effort     1:30.000, as planned
      Recovery   1:00.000, as planned
      Sprints   1 of 1 start on a phrase
      All cues  2 of 2 start on a phrase
      The playlist ends 0:30.000 before the class does.

      """,
  )
}

test "a song never follows an overlap that's longer than it is" with scenarios {
  expect_sheet(
    """
      Vinheta,0:06,120,0,32,0
      Serra,1:00,140,0,32,0
      Garoa,1:08,96,8,32,0
      Sé,1:00,120,0,32,3
      """,
    "flat 1:00\nsprint 1:06\nclimb 1:00\n",
    "--arrange --max-shift 0",
    """
      PLAY      START  WAS  SONG
         1   0:00.000    2  [Serra]
         2   1:00.000    1  [Vinheta]
         3   1:06.000    4  [Sé]
         4   2:06.000    3  [Garoa]
      Sprint time in range: 1:06.000 of 1:06.000, was 0:00.000
      Other time in range: 0:00.000 of 2:00.000, was 0:57.000

          START     LENGTH    MOVED   CHANGE  ON      RPM        CUE
       0:00.000   1:00.000        0        0  phrase   70 half!  flat      [Serra]
       1:00.000   1:06.000        0        0  phrase  120 beat   sprint    [Vinheta]
       1:09.000                                       120 beat             [Sé]
       2:06.000   1:00.000        0        0  phrase   48 half!  climb     [Garoa]

      Class      3:06.000, as planned
      Effort     3:06.000, as planned
      Recovery   0:00.000, as planned
      Sprints   1 of 1 start on a phrase
      All cues  3 of 3 start on a phrase
      A ! means that neither the beat nor half of it is in the interval's rpm range.

      """,
  )
}

test "with --arrange, a wrong or empty workout prints nothing but its message" with scenarios {
  with_tool(() => {
    write_songs("Sé,3:00,120,0,32,0\nGaroa,3:00,96,0,32,0\n")
    workout = "warmup 1:00\nsprint 0:30\nrecovery 0:30\nsprint 0:30\njog 0:30\n"
    kinds = "warmup, flat, climb, sprint, recovery or cooldown"
    expect run_command("songs --arrange --lookahead 1", input: workout)
      == refusal(1, "standard input: line 5: expected {kinds}")
    expect run_command("songs --arrange", input: each("", "# nothing\n"))
      == refusal(1, "standard input: there are no intervals")
    expect run_command("songs x --arrange") == refusal(2, "\"x\": no such file or folder")
  })
}

test "a playlist is refused as it's written, even if another order would do" with scenarios {
  with_tool(() => {
    write_songs("Garoa,1:08,96,8,32\nVinheta,0:06,120,0,32", required_columns)
    expect run_command("songs class --arrange")
      == refusal(1, "songs: line 3: the song is shorter than the overlap of the one before it")
  })
}

// test/arrange.sh arranges eighteen, which takes too long here.
test "nineteen free songs are too many to arrange, and kept ones don't count" with scenarios {
  rows = List.filled_by(19, i => "Faixa {i + 1},3:00,{102 + 2 * i},0,32,0")
  workout = "warmup 5:00\nsprint 0:30\n"
  with_tool(() => {
    write_songs(rows.join("\n") + "\n")
    advice = "so mark some with yes in a keep column"
    expect run_command("songs --arrange", input: workout)
      == refusal(1, "songs: at most 18 songs may be free to move, {advice}")
    expect run_command("songs", input: workout).exit_code == 0

    write_songs("{rows.join(",yes\n")},no", "{columns_with_intro},keep")
    expect run_command("songs --arrange", input: workout).exit_code == 0
  })
}

test "a drawn class gets the best order, and the sheet for a file in that order" (seed: u64)
    with scenarios {
  set_time_limit(120s)
  var rng = random.new(seed)
  song_count = 1 + rng.below(5)
  drawn = classes.draw_medley(edit rng, song_count, 1000)
  limits = classes.draw(edit rng, 1).options()
  options = "--lookahead {1 + rng.below(4)} {limits}"
  count_in = 1 + rng.below(8)
  order = model.best_order(drawn.songs, drawn.intervals, 1000)
  by_hand = classes.Class { ..drawn, songs: order.map(position => drawn.songs[position]) }
  with_tool(() => {
    write_file("songs", drawn.playlist_file())
    write_file("by_hand", by_hand.playlist_file())
    write_file("class", drawn.workout_file())
    listing = model.listing(drawn.songs, order, drawn.intervals, 1000)
    for counting in ["", "--count-in {count_in}"] {
      sheet = run_command("by_hand class {options} {counting}").stdout
      expect run_command("songs class --arrange {options} {counting}")
        == CommandResult { stdout: "{listing}\n{sheet}" }
    }
  })
}

test "without --arrange, the keep column is checked and has no effect" with scenarios {
  with_tool(() => {
    write_songs("Garoa,1:24,120,4,32,no\nSé,1:00,96,,16,yes", "{required_columns},keep")
    expect run_command("songs class") == CommandResult { stdout: expected_sheet }

    rows = "Sé,3:00,120,0,32,yes\nGaroa,3:00,96,0,32,first\n"
    write_songs(rows, "{required_columns},keep")
    expect run_command("songs", input: "sprint 0:30\n")
      == refusal(1, "songs: line 3: expected yes, no or a blank for keep")
  })
}
