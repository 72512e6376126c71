// The playlist: a CSV file with one song on each row, in the order that they play.
import csv
import ./clock { Millis }

// Thousandths of a beat per minute, so that a tempo such as 127.95 is exact.
pub type Tempo = Int where 20_000 <= it <= 400_000
pub type PhraseBeats = Int where 1 <= it <= 9999

const usual_phrase: PhraseBeats = 32

pub data Song {
  title: Text,
  length: Millis,
  tempo: Tempo,
  // How long before this song's end the next one begins.
  overlap: Millis = 0,
  phrase: PhraseBeats = usual_phrase,
  // How far into the song its first phrase starts.
  intro: Millis = 0,
} where intro + overlap < length

pub table Mistake | message: Str {
  bad_header      | "expected the columns title, length, bpm, overlap, phrase and optionally intro"
  no_songs        | "there are no songs"
  bad_length      | "expected a length such as 3:45, above zero and at most 24 hours"
  bad_tempo       | "expected a bpm from 20 to 400"
  bad_overlap     | "expected an overlap in seconds, such as 7.5"
  bad_phrase      | "expected a phrase of 1 to 9999 beats"
  bad_intro       | "expected an intro in seconds, such as 0.4"
  nothing_left    | "the intro and the overlap take up the whole song"
  buried          | "the song is shorter than the overlap of the one before it"
}

pub data BadRow { line: Int, mistake: Mistake }

const required_columns: List<Text> = ["title", "length", "bpm", "overlap", "phrase"]

pub fn parse(text: Str) -> List<Song> {
  // A spreadsheet that's set to Portuguese separates cells with semicolons.
  (header, _) = text.trim_start().cut('\n')
  var rows = csv.named_reader(text, if header.has(';') { ';' } else { ',' })
  rows.rename_columns(name => name.trim().lower_ascii())
  if not is_valid_header(rows.names) { fail BadRow { line: 1, mistake: :bad_header } }

  var songs = List<Song>()
  while rows.next() {
    if rows.row.all(text_of_cell => text_of_cell.is_blank()) { continue }
    song = parse_song(rows) catch mistake { fail BadRow { line: rows.line, mistake } }
    if songs.last() is some(previous) and song.length < previous.overlap {
      fail BadRow { line: rows.line, mistake: :buried }
    }

    songs.push(song)
  }

  if songs.is_empty() { fail BadRow { line: 1, mistake: :no_songs } }
  songs
}

// An unknown column is refused, since a misspelled "intro" would put every cue off the beat.
fn is_valid_header(names: [Text]) -> Bool {
  required_columns.all(name => names.has(name))
    and names.all(name => required_columns.has(name) or name == "intro")
}

// Returns none if the cell is blank, or the playlist has no such column.
fn cell(rows: csv.Reader, column: Str) -> Str? {
  text = (try rows.get(column)).trim()
  if text.is_empty() { none } else { text }
}

fn parse_song(rows: csv.Reader) -> Song {
  length = clock.parse(cell(rows, "length") else "") else fail Mistake.bad_length
  if length == 0 { fail Mistake.bad_length }
  tempo = parse_tempo(cell(rows, "bpm") else "") else fail Mistake.bad_tempo
  overlap = clock.parse(cell(rows, "overlap") else "0") else fail Mistake.bad_overlap
  phrase = parse_phrase(cell(rows, "phrase")) else fail Mistake.bad_phrase
  intro = clock.parse(cell(rows, "intro") else "0") else fail Mistake.bad_intro
  if intro + overlap >= length { fail Mistake.nothing_left }
  Song { title: cell(rows, "title") else "", length, tempo, overlap, phrase, intro }
}

fn parse_tempo(text: Str) -> Tempo? { Tempo.of(try clock.parse_thousandths(text)) }

fn parse_phrase(text: Str?) -> PhraseBeats? {
  digits = text else return usual_phrase
  PhraseBeats.of(try digits.parse_digits(10))
}
