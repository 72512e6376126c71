const fast = Song { title: "fast", length: 60_000, tempo: 120_000 }

test "the check refuses a song that's lost, repeated, made up, buried or moved though it's kept" {
  songs = [
    Song { ..fast, length: 5000 },
    Song { ..fast, overlap: 5001 },
    fast,
    Song { ..fast, is_kept: true },
  ]
  expect is_allowed([0, 1, 2, 3], songs) and is_allowed([1, 2, 0, 3], songs)

  wrong: List<List<Int>> = [
    [0, 1, 2],
    [0, 2, 2, 3],
    [0, 1, 4, 3],
    [-1, 1, 2, 3],
    [1, 0, 2, 3],
    [0, 1, 3, 2],
  ]
  expect not wrong.any(order => is_allowed(order, songs))
}

test "the check refuses a new order that's no better" {
  own = Score { sprint: 5, other: 5 }
  expect is_no_worse([0, 1], own, own)
  expect is_no_worse([1, 0], Score { sprint: 6 }, own)
  expect not is_no_worse([1, 0], own, own)
  expect not is_no_worse([1, 0], Score { sprint: 4, other: 9 }, own)
}

test "a song is spare from the millisecond that the class ends" {
  (length, start) = each((60_000, "   spare"), (60_001, "1:00.000"))
  listing = arrange(Music([fast, fast]), [Interval { kind: :sprint, length }]).listing()
  expect listing.lines()[2] == "   2   {start}    2  [fast]"
}

test "a title can't send control codes to the terminal, or add a line" {
  music = Music([Song { ..fast, title: "a\u{1b}[2J\nb" }])
  listing = arrange(music, [Interval { kind: :flat, length: 1000 }]).listing()
  expect listing.lines()[1] == "   1   0:00.000    1  [a\u{fffd}[2J\u{fffd}b]"
}
