// The playlist: a CSV file with one song on each row, in the order that they play.
import csv
import ./clock { Millis }

// Thousandths of a beat per minute, so that a tempo such as 127.95 is exact.
pub type Tempo = Int where 20_000 <= it <= 400_000
pub type PhraseBeats = Int where 1 <= it <= 9999

const usual_phrase: PhraseBeats = 32

pub data Song {
  title: Text,
  length: Millis,
  tempo: Tempo,
  // How long before this song's end the next one begins.
  overlap: Millis = 0,
  phrase: PhraseBeats = usual_phrase,
  // How far into the song its first phrase starts.
  intro: Millis = 0,
  // Whether it stays at its place in the list when the songs are arranged.
  is_kept: Bool = false,
} where intro + overlap < length

pub table Mistake | message: Str {
  bad_header      | "expected the columns title, length, bpm, overlap, phrase and optionally intro and keep"
  no_songs        | "there are no songs"
  bad_length      | "expected a length such as 3:45, above zero and at most 24 hours"
  reads_as_hours  | "the length reads as hours, so write minutes and seconds, as in 3:52, or 62:00 for a long mix"
  bad_tempo       | "expected a bpm from 20 to 400"
  bad_overlap     | "expected an overlap in seconds, such as 7.5"
  bad_phrase      | "expected a phrase of 1 to 9999 beats"
  bad_intro       | "expected an intro in seconds, such as 0.4"
  bad_keep        | "expected yes, no or a blank for keep"
  nothing_left    | "the intro and the overlap take up the whole song"
  buried          | "the song is shorter than the overlap of the one before it"
}

pub data BadRow { line: Int, mistake: Mistake }

const required_columns: List<Text> = ["title", "length", "bpm", "overlap", "phrase"]

pub fn parse(text: Str) -> List<Song> {
  var rows = csv.reader(text, separator_of(text))
  if not next_filled(edit rows) { fail BadRow { line: 1, mistake: :bad_header } }
  header_line = rows.line
  names = rows.row.map(name => name.trim().lower_ascii())
  if not is_valid_header(names) { fail BadRow { line: header_line, mistake: :bad_header } }
  if Set.of(names).size < names.size {
    fail csv.ParseError { line: header_line, kind: :duplicate_column }
  }

  var songs = List<Song>()
  while next_filled(edit rows) {
    if rows.row.size != names.size {
      fail csv.ParseError { line: rows.line, kind: :wrong_cell_count }
    }

    row = Row { names, cells: rows.row }
    song = parse_song(row) catch mistake { fail BadRow { line: rows.line, mistake } }
    if songs.last() is some(previous) and song.length < previous.overlap {
      fail BadRow { line: rows.line, mistake: :buried }
    }

    songs.push(song)
  }

  if songs.is_empty() { fail BadRow { line: header_line, mistake: :no_songs } }
  songs
}

// A spreadsheet that's set to Portuguese separates cells with semicolons. No column's name has
// either mark, so the first one in the file is the separator.
fn separator_of(text: Str) -> csv.Separator {
  if text.cut(',').0.has(';') { ';' } else { ',' }
}

// Moves to the next row that isn't blank. csv.named_reader would only skip empty lines.
fn next_filled(edit rows: csv.Reader) -> Bool {
  while rows.next() {
    if rows.row.any(cell => not cell.is_blank()) { return true }
  }

  false
}

// An unknown column is refused, since a misspelled "intro" would put every cue off the beat.
fn is_valid_header(names: [Text]) -> Bool {
  required_columns.all(name => names.has(name))
    and names.all(name => required_columns.has(name) or name is "intro" | "keep")
}

data Row { names: [Text], cells: [Text] } where names.size == cells.size

// Returns none if the cell is blank, or the playlist has no such column.
fn Row.cell(self, column: Str) -> Str? {
  text = @cells[try @names.find(column)].trim()
  if text.is_empty() { none } else { text }
}

fn parse_song(row: Row) -> Song {
  written_length = row.cell("length") else ""
  if is_hours_and_minutes(written_length) { fail Mistake.reads_as_hours }
  length = clock.parse(written_length) else fail Mistake.bad_length
  if length == 0 { fail Mistake.bad_length }
  tempo = parse_tempo(row.cell("bpm") else "") else fail Mistake.bad_tempo
  overlap = clock.parse(row.cell("overlap") else "0") else fail Mistake.bad_overlap
  phrase = parse_phrase(row.cell("phrase")) else fail Mistake.bad_phrase
  intro = clock.parse(row.cell("intro") else "0") else fail Mistake.bad_intro
  is_kept = parse_keep(row.cell("keep") else "no") else fail Mistake.bad_keep
  if intro + overlap >= length { fail Mistake.nothing_left }
  Song { title: row.cell("title") else "", length, tempo, overlap, phrase, intro, is_kept }
}

// A spreadsheet saves `3:52` as `03:52:00`. This goes by the text, since it also saves `62:00` as
// `62:00:00`, which is too long to be read as a time.
fn is_hours_and_minutes(text: Str) -> Bool {
  [hours, _, seconds] = text.split(':').list() else return false
  (hours.parse_digits(10) else 0) >= 1
    and seconds.starts_with("00")
    and seconds.chars.all(char => char is '0' | '.' | ',')
}

fn parse_tempo(text: Str) -> Tempo? { Tempo.of(try clock.parse_thousandths(text)) }

fn parse_phrase(text: Str?) -> PhraseBeats? {
  digits = text else return usual_phrase
  PhraseBeats.of(try digits.parse_digits(10))
}

fn parse_keep(text: Str) -> Bool? {
  match text.lower_ascii() {
    "yes" => true
    "no" => false
    else => none
  }
}
