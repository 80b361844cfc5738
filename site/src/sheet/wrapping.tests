import ./lyric { read_runs }

// The line's words, with a bar between the pieces of each.
fn wrap_points(line: Str) -> List<Text> {
  words_of(read_runs(line, 0)).map(word => word.pieces.map(piece => piece.text).join("|"))
}

test "a word stays whole, however many chords are in it" {
  expect wrap_points("Halle[C]lu[G]jah, we sing") == ["Halle|lu|jah, ", "we ", "sing"]
}

test "a long chord reaches over short words, as far as the next chord" {
  expect wrap_points("[Cmaj7]I am on my way") == ["I am on ", "my ", "way"]
  expect wrap_points("[Cmaj7]I [G]am on") == ["I ", "am ", "on"]
}

expect wrap_points("[G] [C] [D]") == [" ", " ", ""]
expect wrap_points("[Am]Очи чёрные") == ["Очи ", "чёрные"]
expect wrap_points("") == []
