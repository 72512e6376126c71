// cuesnap PLAYLIST [WORKOUT]
//
// Reads the whole playlist, and then the workout a line at a time. Each interval is printed as
// soon as it's settled. With --arrange, the intervals are held until the last one has been read.
import cli
import csv
import io
import system
import ./arrangement { Arrangement }
import ./clock { Seconds }
import ./music { Music }
import ./ordering { max_free_songs }
import ./planner { Lookahead, Planner }
import ./playlist
import ./rules { is_whole_class, keeps_limits }
import ./schedule { Limits, Percent, Slot }
import ./sheet { CountIn, Sheet }
import ./workout { Interval }

// Moves a cycling class's cues onto the phrases of its playlist.
data Options {
  playlist: cli.File,  // CSV with the columns title, length, bpm, overlap and phrase
  workout: cli.FileOrDash?,  // lines such as "sprint 0:30", or standard input if it's left out
  max_shift: Seconds = Seconds { millis: 10_000 },  // how far a cue may move
  max_drift: Seconds = Seconds { millis: 10_000 },  // how far total effort or recovery may stray
  flex: Percent = 25,  // how much an interval may shrink, or an effort grow
  lookahead: Lookahead = 4,  // how many cues to weigh together
  count_in: CountIn = 0,  // how many beats ahead of each sprint to add a ready row, or 0 for none
  arrange: Bool,  // put the songs in the order that suits the workout, and print it first
}

Options is cli.Cli {
  playlist as "PLAYLIST",
  workout as "WORKOUT",
  max_shift as "--max-shift SECONDS",
  max_drift as "--max-drift SECONDS",
  flex as "--flex PERCENT",
  lookahead as "--lookahead CUES",
  count_in as "--count-in BEATS"
}

const exit_bad_input: u8 = 1
const exit_unreadable: u8 = 2
const exit_output_lost: u8 = 3

type Failure { exit_code: u8, message: Text } where exit_code != 0

fn bad_input(source: Str, problem: Str) -> Failure {
  Failure { exit_code: exit_bad_input, message: "{source}: {problem}" }
}

fn read_music(file: cli.File) -> Music {
  claim if succeeds {
    any playlist.parse(_) returned parsed { result.is_made_of(parsed) }
  }

  bytes = io.reader(file.path()).read_all()
  text = bytes.utf8() else fail bad_input(file.text(), "it isn't UTF-8, so save it as CSV UTF-8")
  songs = playlist.parse(text) catch e {
    fail bad_input(file.text(), match e {
      playlist.BadRow(row) => "line {row.line}: {row.mistake.message}"
      csv.ParseError(error) => "line {error.line}: {error.kind.message()}"
    })
  }

  Music(songs)
}

// The workout's file, or standard input.
type WorkoutReader { source: Text, input: io.Reader, line_number: Int = 0, is_empty: Bool = true }

fn WorkoutReader.open(operand: cli.FileOrDash?) -> WorkoutReader {
  file = operand?.file()
  WorkoutReader {
    source: file?.text() else "standard input",
    input: io.reader_or_stdin(file?.path()),
  }
}

// Reads as far as the next interval. Returns none at the end, unless there were no intervals.
fn WorkoutReader.next(edit self) -> Interval? {
  claim if succeeds {
    match result {
      some(interval) => has_parsed_every_line() and intervals_read() == [interval]
      none => has_read_to_the_end() and intervals_read().is_empty()
    }
  }

  while @input.read_line() is some(line) {
    invariant has_parsed_every_line() and intervals_read().is_empty()

    @line_number += 1
    interval = workout.parse_line(line) catch mistake {
      fail bad_input(@source, "line {@line_number}: {mistake.message}")
    }

    if interval is none { continue }
    @is_empty = false
    return interval
  }

  if @is_empty { fail bad_input(@source, "there are no intervals") }
  none
}

fn print(text: Str) {
  io.with_stdout(add => add(text)) catch e {
    fail Failure { exit_code: exit_output_lost, message: "the sheet is incomplete: {e.text()}" }
  }
}

// Takes a class an interval at a time, and prints each one's rows as soon as it's settled.
type Printer { planner: Planner, sheet: Sheet }

fn Printer.new(options: Options) -> Printer {
  limits = Limits {
    shift: options.max_shift.millis,
    drift: options.max_drift.millis,
    flex: options.flex,
  }

  Printer { planner: Planner(limits, options.lookahead), sheet: Sheet(options.count_in) }
}

fn Printer.add(edit self, interval: Interval, music: Music) {
  proved require @planner.given() == @sheet.slots

  if @planner.add(interval, music) is some(slot) { print_rows(edit @sheet, slot, music) }
}

// Prints the intervals that were still pending, and then the totals.
fn Printer.finish(edit self, music: Music) {
  proved require @planner.given() == @sheet.slots

  claim if succeeds {
    any Sheet.summary(_, _) returned totals { io.printed() == rows_made() + totals.bytes }
  }

  rest = @planner.finish(music)
  for i, slot in rest {
    invariant @sheet.slots + rest[i..] == @planner.given()
    invariant @sheet.slots.size == old @sheet.slots.size + Sheet.add.calls.size
    invariant io.printed() == rows_made()

    print_rows(edit @sheet, slot, music)
  }

  print(@sheet.summary(music))
}

inline fn print_rows(edit sheet: Sheet, slot: Slot, music: Music) { print(sheet.add(slot, music)) }

fn print_as_read(music: Music, options: Options) {
  var reader = WorkoutReader.open(options.workout), printer = Printer(options)
  while reader.next() is some(interval) {
    invariant has_parsed_every_line() and printer.has_taken(intervals_read(), options)

    printer.add(interval, music)
  }

  printer.finish(music)
}

// The best order depends on the whole workout, so that's read before anything is printed.
fn print_arranged(own: Music, options: Options) {
  check_free_songs(own, options.playlist)
  intervals = read_whole_workout(options.workout)
  arranged = arrangement.arrange(own, intervals)
  print(arranged.listing())

  var printer = Printer(options)
  for i, interval in intervals {
    invariant printer.has_taken(intervals[..i], options)

    printer.add(interval, arranged.music)
  }

  printer.finish(arranged.music)
}

fn read_whole_workout(operand: cli.FileOrDash?) -> List<Interval> {
  claim if succeeds { has_read_to_the_end() and result == intervals_read() }

  var reader = WorkoutReader.open(operand), intervals = List<Interval>()
  while reader.next() is some(interval) {
    invariant has_parsed_every_line() and intervals == intervals_read()

    intervals.push(interval)
  }

  intervals
}

fn check_free_songs(music: Music, file: cli.File) {
  if ordering.free_count(music.songs()) <= max_free_songs { return }
  advice =
    "at most {max_free_songs} songs may be free to move, so mark some with yes in a keep column"
  fail bad_input(file.text(), advice)
}

// The limits as the user gave them.
spec fn Options.limits(self) -> Limits {
  Limits { shift: @max_shift.millis, drift: @max_drift.millis, flex: @flex }
}

spec fn intervals_read() -> [Interval] {
  workout.parse_line.calls.filter_map(call => call.result else none)
}

spec fn has_parsed_every_line() -> Bool {
  workout.parse_line never failed
    and workout.parse_line.calls.size == io.Reader.read_line.calls.size
}

spec fn has_read_to_the_end() -> Bool {
  last io.Reader.read_line returned none
    and workout.parse_line.calls.size == io.Reader.read_line.calls.size - 1
    and workout.parse_line never failed
}

// These intervals have gone in, and the rows of each one that's settled have been printed.
spec fn Printer.has_taken(self, intervals: [Interval], options: Options) -> Bool {
  @planner.limits() == options.limits()
    and @planner.taken() == intervals
    and @planner.given() == @sheet.slots
    and @sheet.slots.size == Sheet.add.calls.size
    and io.printed() == listing_made() + rows_made()
}

spec fn rows_made() -> [u8] {
  Sheet.add.calls.flat_map(call => (call.result else "").bytes)
}

// The sheet goes by the playlist that was read, or with --arrange, by its order for the whole
// workout.
spec fn is_class_music(heard: Music, options: Options) -> Bool {
  any read_music(file) returned own {
    file == options.playlist
      and if options.arrange {
        last arrangement.arrange(given, intervals) returned arranged
          and given == own
          and intervals == intervals_read()
          and heard == arranged.music
      } else {
        heard == own
      }
  }
}

spec fn listing_made() -> [u8] {
  Arrangement.listing.calls.flat_map(call => (call.result else "").bytes)
}

fn run(options: Options) {
  // Each row keeps the user's limits, even if a mistake in a later line stops the run.
  claim before Sheet.add(sheet, slot, _) {
    sheet.slots.size == Sheet.add.calls.size
      and keeps_limits(sheet.slots + [slot], options.limits())
  }

  // Sprints are counted in as the user asked.
  claim before Sheet.add(sheet, _, _) { sheet.count_in == options.count_in }

  // The totals come only after the last line, when the sheet has the whole class.
  claim before Sheet.summary(sheet, _) {
    has_read_to_the_end() and is_whole_class(sheet.slots, intervals_read(), options.limits())
  }

  // The cues, the rows and the totals go by the playlist that was read, in the chosen order.
  claim before Sheet.add(_, _, heard) { is_class_music(heard, options) }
  claim before Sheet.summary(_, heard) { is_class_music(heard, options) }
  claim before Planner.add(_, _, heard) { is_class_music(heard, options) }
  claim before Planner.finish(_, heard) { is_class_music(heard, options) }

  // With --arrange, nothing is printed until the whole workout has been read, with no mistake.
  claim before print(_) {
    if options.arrange {
      last io.Reader.read_line returned none and workout.parse_line never failed
    }
  }

  // That order is listed once with --arrange, and never without.
  claim before Arrangement.listing(listed) { last arrangement.arrange returned listed }
  claim if succeeds { Arrangement.listing.calls.size == Int(options.arrange) }

  // It prints any listing, then every row, once and in order, and then the totals.
  claim if succeeds {
    any Sheet.summary(_, _) returned totals {
      io.printed() == listing_made() + rows_made() + totals.bytes
    }
  }

  music = read_music(options.playlist)
  if options.arrange { print_arranged(music, options) } else { print_as_read(music, options) }
}

fn main() -> u8 {
  claim before run(options) { cli.read<Options> returned options }

  // Apart from --help, an exit code of 0 means that the sheet is whole.
  claim if result == 0 {
    run returned _ or any cli.read<Options> failed stop { stop.reason == :help }
  }

  options = cli.read<Options>("cuesnap") catch e { return cli.report(e) }
  run(options) catch e {
    return match e {
      Failure(failure) =>
        io.report(failure.exit_code, "cuesnap: {system.unquoted_line(failure.message)}")
      io.Error(reason) => io.report(exit_unreadable, "cuesnap: {reason}")
    }
  }

  0
}
