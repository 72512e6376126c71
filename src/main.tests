// These tests run the real main on a simulated machine. This file has the helpers, and tests the
// command's streams and exit codes. The files in command/ each test one of its jobs.
import server/scenarios { CommandResult, run_command, start_command, write_file }

pub const required_columns = "title,length,bpm,overlap,phrase"
pub const columns_with_intro = required_columns + ",intro"

// Phrases start every 16 seconds until 1:20, and every 10 seconds from then until 2:20.
pub const songs = required_columns + "\nGaroa,1:24,120,4,32\nSé,1:00,96,,16"

pub const class = """
  # A comment
  warmup 1:00 Olá
  sprint 0:30
  recovery 0:30 min=0:25
  cooldown 0:30
  """

pub const expected_sheet = """
      START     LENGTH    MOVED   CHANGE  ON      RPM        CUE
   0:00.000   1:04.000        0   +4.000  phrase   60 half   warmup    Olá [Garoa]
   1:04.000   0:26.000   +4.000   -4.000  phrase  120 beat   sprint    [Garoa]
   1:20.000                                        96 beat!            [Sé]
   1:30.000   0:30.000        0        0  phrase   96 beat!  recovery  [Sé]
   2:00.000   0:30.000        0        0  phrase   48 half!  cooldown  [Sé]
   2:20.000                                         -                  [no music]

  Class      2:30.000, as planned
  Effort     0:26.000, -4.000 s from the plan
  Recovery   0:30.000, as planned
  Sprints   1 of 1 start on a phrase
  All cues  4 of 4 start on a phrase
  The playlist ends 0:10.000 before the class does.
  A ! means that neither the beat nor half of it is in the interval's rpm range.

  """

pub fn with_tool(scene: fn()) {
  scenarios.run(main, autostart: false, files: [("songs", songs), ("class", class)], scene)
}

// Replaces the playlist with one that has these rows.
pub fn write_songs(rows: Str, columns: Str = columns_with_intro) {
  write_file("songs", "{columns}\n{rows}")
}

// Expects all that's printed for these rows of a playlist and a workout, and that the playlist is
// unchanged.
pub fn expect_sheet(
  rows: Str,
  workout: Str,
  options: Str,
  printed: Str,
  columns: Str = columns_with_intro,
) {
  with_tool(() => {
    write_songs(rows, columns)
    written = scenarios.read_file("songs")
    expect run_command("songs {options}", input: workout) == CommandResult { stdout: printed }
    expect scenarios.read_file("songs") == written
  })
}

pub fn refusal(exit_code: Int, message: Str) -> CommandResult {
  CommandResult { exit_code, stderr: "cuesnap: {message}\n" }
}

pub fn start_of(row: Str) -> Int {
  clock.parse(row.cut(' ').0) else panic("a row starts with a time")
}

test "prints the sheet for a workout in a file or on standard input" with scenarios {
  with_tool(() => {
    expect run_command("songs class") == CommandResult { stdout: expected_sheet }
    expect run_command("songs", input: class) == CommandResult { stdout: expected_sheet }
    expect run_command("songs -", input: class) == CommandResult { stdout: expected_sheet }
  })
}

test "a sheet that's cut short by a mistake has no totals" with scenarios {
  with_tool(() => {
    outcome = run_command("songs --lookahead 1", input: class + "\njog 30")
    expect outcome.exit_code == 1 and outcome.stdout.contains("warmup")
    expect not outcome.stdout.contains("Class")
  })
}

test "the rows that were printed before a mistake stay" with scenarios {
  workout = "warmup 1:04\nsprint 0:32\nrecovery 0:32\nrecovery 0:20 min=0:30\n"
  rows = """
        START     LENGTH    MOVED   CHANGE  ON      RPM        CUE
     0:00.000   1:04.000        0        0  phrase   60 half   warmup    [Sé]
     1:04.000   0:32.000        0        0  phrase  120 beat   sprint    [Sé]

    """

  with_tool(() => {
    write_songs("Sé,10:00,120,0,32\n", required_columns)
    stopped = refusal(1, "standard input: line 4: the minimum is longer than the interval")
    expect run_command("songs --lookahead 1", input: workout)
      == CommandResult { ..stopped, stdout: rows }
  })
}

test "a workout that's missing is named, and nothing is printed" with scenarios {
  with_tool(() => {
    write_songs("Sé,10:00,120,0,32\n", required_columns)
    expect run_command("songs aula.txt") == refusal(2, "\"aula.txt\": no such file or folder")
  })
}

test "a missing file or a wrong option exits with 2" with scenarios {
  with_tool(() => {
    expect run_command("x class") == refusal(2, "\"x\": no such file or folder")
    expect run_command("songs x") == refusal(2, "\"x\": no such file or folder")
    for option in ["--max-shift soon", "--max-drift -1", "--flex 101", "--lookahead 0"] {
      expect run_command("songs class {option}").exit_code == 2
    }
  })
}

test "a reader that goes away ends the tool with 141" with scenarios {
  with_tool(() => {
    process = start_command("songs class")
    process.close_output()
    expect process.wait_for_exit(1m) == 141
  })
}
