// The messages that more than one file of tests expects. They're typed out here, and not read from
// the program's table, so that a slip in that table fails a test.
pub const odd_line_break = "expected lines that end in LF or CR LF"
pub const needs_equals = "a setting needs its =, as in min=0:45 or rpm=80-100"
pub const length_is_seconds = "a plain number is seconds, so write five minutes as 5:00"

pub const minimum_is_seconds = "a plain number is seconds, so write a minimum of a minute as min=1:00, or a short one as min=0:08"
