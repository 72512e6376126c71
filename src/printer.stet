// Writes the sheet to standard output, as the planner settles its intervals.
import io
import ./arrangement { Arrangement }
import ./failure { Failure, exit_output_lost }
import ./music { Music }
import ./planner { Lookahead, Planner }
import ./rules { is_whole_class }
import ./schedule { Limits, Slot }
import ./sheet { CountIn, Sheet }
import ./workout { Interval }

pub fn print(text: Str) {
  io.with_stdout(add => add(text)) catch e {
    fail Failure { exit_code: exit_output_lost, message: "the sheet is incomplete: {e.text()}" }
  }
}

// Takes a class an interval at a time, and prints each one's rows as soon as it's settled.
pub type Printer { planner: Planner, sheet: Sheet }

pub fn Printer.new(limits: Limits, lookahead: Lookahead, count_in: CountIn) -> Printer {
  Printer { planner: Planner(limits, lookahead), sheet: Sheet(count_in) }
}

pub fn Printer.add(edit self, interval: Interval, music: Music) {
  proved require @planner.given() == @sheet.slots

  claim @planner.taken() == (old self).planner.taken() + [interval]
  claim if succeeds {
    @planner.given() == @sheet.slots
      and @sheet.slots.size == old @sheet.slots.size + Sheet.add.calls.size
      and io.printed() == rows_made()
  }

  if @planner.add(interval, music) is some(slot) { print(@sheet.add(slot, music)) }
}

// Prints the intervals that were still pending, and then the totals.
pub fn Printer.finish(edit self, music: Music) {
  proved require @planner.given() == @sheet.slots

  claim before Sheet.summary(sheet, heard) {
    heard == music
      and is_whole_class(sheet.slots, (old self).planner.taken(), (old self).planner.limits())
  }

  claim if succeeds {
    any Sheet.summary(_, _) returned totals { io.printed() == rows_made() + totals.bytes }
  }

  rest = @planner.finish(music)
  for i, slot in rest {
    invariant @sheet.slots + rest[i..] == @planner.given()
    invariant @sheet.slots.size == old @sheet.slots.size + Sheet.add.calls.size
    invariant io.printed() == rows_made()

    print(@sheet.add(slot, music))
  }

  print(@sheet.summary(music))
}

// These intervals have gone in, and the rows of each one that's settled have been printed.
pub spec fn Printer.has_taken(self, intervals: [Interval], limits: Limits) -> Bool {
  @planner.limits() == limits
    and @planner.taken() == intervals
    and @planner.given() == @sheet.slots
    and @sheet.slots.size == Sheet.add.calls.size
    and io.printed() == listing_made() + rows_made()
}

pub spec fn has_printed_everything() -> Bool {
  any Sheet.summary(_, _) returned totals {
    io.printed() == listing_made() + rows_made() + totals.bytes
  }
}

spec fn listing_made() -> [u8] {
  Arrangement.listing.calls.flat_map(call => (call.result else "").bytes)
}

spec fn rows_made() -> [u8] {
  Sheet.add.calls.flat_map(call => (call.result else "").bytes)
}
