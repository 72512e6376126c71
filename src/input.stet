// Reads the playlist and the workout, and names the file and the line of any mistake.
import cli
import csv
import io
import ./failure { bad_input }
import ./music { Music }
import ./playlist
import ./workout { Interval }

pub fn read_music(file: cli.File) -> Music {
  claim if succeeds {
    any playlist.parse(_) returned parsed { result.is_made_of(parsed) }
  }

  bytes = io.reader(file.path()).read_all()
  text = bytes.utf8() else fail bad_input(file.text(), "it isn't UTF-8, so save it as CSV UTF-8")
  songs = playlist.parse(text) catch e {
    fail bad_input(file.text(), match e {
      playlist.BadRow(row) => "line {row.line}: {row.mistake.message}"
      csv.ParseError(error) => "line {error.line}: {error.kind.message()}"
    })
  }

  Music(songs)
}

// The workout's file, or standard input.
pub type WorkoutReader {
  source: Text,
  input: io.Reader,
  line_number: Int = 0,
  is_empty: Bool = true,
}

pub fn WorkoutReader.open(operand: cli.FileOrDash?) -> WorkoutReader {
  file = operand?.file()
  WorkoutReader {
    source: file?.text() else "standard input",
    input: io.reader_or_stdin(file?.path()),
  }
}

// Reads as far as the next interval. Returns none at the end, unless there were no intervals.
pub fn WorkoutReader.next(edit self) -> Interval? {
  claim if succeeds {
    match result {
      some(interval) => has_parsed_every_line() and intervals_read() == [interval]
      none => has_read_to_the_end() and intervals_read().is_empty()
    }
  }

  while @input.read_line() is some(line) {
    invariant has_parsed_every_line() and intervals_read().is_empty()

    @line_number += 1
    interval = workout.parse_line(line) catch mistake {
      fail bad_input(@source, "line {@line_number}: {mistake.message}")
    }

    if interval is none { continue }
    @is_empty = false
    return interval
  }

  if @is_empty { fail bad_input(@source, "there are no intervals") }
  none
}

pub fn read_whole_workout(operand: cli.FileOrDash?) -> List<Interval> {
  claim if succeeds { has_read_to_the_end() and result == intervals_read() }

  var reader = WorkoutReader.open(operand), intervals = List<Interval>()
  while reader.next() is some(interval) { intervals.push(interval) }

  intervals
}

pub spec fn intervals_read() -> [Interval] {
  workout.parse_line.calls.filter_map(call => call.result else none)
}

pub spec fn has_parsed_every_line() -> Bool {
  workout.parse_line never failed
    and workout.parse_line.calls.size == io.Reader.read_line.calls.size
}

pub spec fn has_read_to_the_end() -> Bool {
  last io.Reader.read_line returned none
    and workout.parse_line.calls.size == io.Reader.read_line.calls.size - 1
    and workout.parse_line never failed
}
