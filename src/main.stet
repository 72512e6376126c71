// cuesnap PLAYLIST [WORKOUT]
//
// Reads the whole playlist, and then the workout a line at a time. Each interval is printed as
// soon as it's settled. With --arrange, the intervals are held until the last one has been read.
import cli
import io
import system
import ./arrangement { Arrangement }
import ./clock { Seconds }
import ./failure { Failure, bad_input, exit_unreadable }
import ./input {
  WorkoutReader, has_parsed_every_line, has_read_to_the_end, intervals_read, read_music,
  read_whole_workout,
}
import ./music { Music }
import ./ordering { max_free_songs }
import ./planner { Lookahead, Planner }
import ./printer { Printer, has_printed_everything, print }
import ./rules { is_whole_class, keeps_limits }
import ./schedule { Limits, Percent }
import ./sheet { CountIn, Sheet }
import ./workout

// Moves a cycling class's cues onto the phrases of its playlist.
data Options {
  playlist: cli.File,  // CSV with the columns title, length, bpm, overlap and phrase
  workout: cli.FileOrDash?,  // lines such as "sprint 0:30", or standard input if it's left out
  max_shift: Seconds = Seconds { millis: 10_000 },  // how far a cue may move
  max_drift: Seconds = Seconds { millis: 10_000 },  // how far total effort or recovery may stray
  flex: Percent = 25,  // how much an interval may shrink, or an effort grow
  lookahead: Lookahead = 4,  // how many cues to weigh together
  count_in: CountIn = 0,  // how many beats ahead of each sprint to add a ready row, or 0 for none
  arrange: Bool,  // put the songs in the order that suits the workout, and print it first
}

Options is cli.Cli {
  playlist as "PLAYLIST",
  workout as "WORKOUT",
  max_shift as "--max-shift SECONDS",
  max_drift as "--max-drift SECONDS",
  flex as "--flex PERCENT",
  lookahead as "--lookahead CUES",
  count_in as "--count-in BEATS"
}

// The limits as the user gave them.
spec fn Options.limits(self) -> Limits {
  Limits { shift: @max_shift.millis, drift: @max_drift.millis, flex: @flex }
}

// The sheet goes by the playlist that was read, or with --arrange, by its order for the whole
// workout.
spec fn is_class_music(heard: Music, options: Options) -> Bool {
  any read_music(file) returned own {
    file == options.playlist
      and if options.arrange {
        last arrangement.arrange(given, intervals) returned arranged
          and given == own
          and intervals == intervals_read()
          and heard == arranged.music
      } else {
        heard == own
      }
  }
}

fn run(options: Options) {
  // Each row keeps the user's limits, even if a mistake in a later line stops the run.
  claim before Sheet.add(sheet, slot, _) {
    sheet.slots.size == Sheet.add.calls.size
      and keeps_limits(sheet.slots + [slot], options.limits())
  }

  // Sprints are counted in as the user asked.
  claim before Sheet.add(sheet, _, _) { sheet.count_in == options.count_in }

  // The totals come only after the last line, when the sheet has the whole class.
  claim before Sheet.summary(sheet, _) {
    has_read_to_the_end() and is_whole_class(sheet.slots, intervals_read(), options.limits())
  }

  // The cues, the rows and the totals go by the playlist that was read, in the chosen order.
  claim before Sheet.add(_, _, heard) { is_class_music(heard, options) }
  claim before Sheet.summary(_, heard) { is_class_music(heard, options) }
  claim before Planner.add(_, _, heard) { is_class_music(heard, options) }
  claim before Planner.finish(_, heard) { is_class_music(heard, options) }

  // With --arrange, nothing is printed until the whole workout has been read, with no mistake.
  claim before print(_) {
    if options.arrange {
      last io.Reader.read_line returned none and workout.parse_line never failed
    }
  }

  // That order is listed once with --arrange, and never without.
  claim before Arrangement.listing(listed) { last arrangement.arrange returned listed }
  claim if succeeds { Arrangement.listing.calls.size == Int(options.arrange) }

  // It prints any listing, then every row, once and in order, and then the totals.
  claim if succeeds { has_printed_everything() }

  music = read_music(options.playlist)
  if options.arrange { print_arranged(music, options) } else { print_as_read(music, options) }
}

fn print_as_read(music: Music, options: Options) {
  claim if succeeds { has_printed_everything() }

  var reader = WorkoutReader.open(options.workout), printer = options.printer()
  while reader.next() is some(interval) {
    invariant has_parsed_every_line() and printer.has_taken(intervals_read(), options.limits())

    printer.add(interval, music)
  }

  printer.finish(music)
}

// The best order depends on the whole workout, so that's read before anything is printed.
fn print_arranged(own: Music, options: Options) {
  claim if succeeds {
    has_printed_everything() and Arrangement.listing.calls.size == 1
  }

  check_free_songs(own, options.playlist)
  intervals = read_whole_workout(options.workout)
  arranged = arrangement.arrange(own, intervals)
  print(arranged.listing())

  var printer = options.printer()
  for i, interval in intervals {
    invariant printer.has_taken(intervals[..i], options.limits())

    printer.add(interval, arranged.music)
  }

  printer.finish(arranged.music)
}

fn check_free_songs(music: Music, file: cli.File) {
  if ordering.free_count(music.songs()) <= max_free_songs { return }
  advice =
    "at most {max_free_songs} songs may be free to move, so mark some with yes in a keep column"
  fail bad_input(file.text(), advice)
}

fn Options.printer(self) -> Printer {
  limits = Limits { shift: @max_shift.millis, drift: @max_drift.millis, flex: @flex }
  Printer(limits, @lookahead, @count_in)
}

fn main() -> u8 {
  claim before run(options) { cli.read<Options> returned options }

  // Apart from --help, an exit code of 0 means that the sheet is whole.
  claim if result == 0 {
    run returned _ or any cli.read<Options> failed stop { stop.reason == :help }
  }

  options = cli.read<Options>("cuesnap") catch e { return cli.report(e) }
  run(options) catch e {
    return match e {
      Failure(failure) =>
        io.report(failure.exit_code, "cuesnap: {system.unquoted_line(failure.message)}")
      io.Error(reason) => io.report(exit_unreadable, "cuesnap: {reason}")
    }
  }

  0
}
