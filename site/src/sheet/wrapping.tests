import ./lyric { read_runs }

// The line's words, with a bar between the pieces of each.
fn wrap_points(line: Str) -> List<Text> {
  words_of(read_runs(line, 0)).map(word => word.pieces.map(piece => piece.text).join("|"))
}

test "a word stays whole, however many chords are in it" {
  expect wrap_points("Halle[C]lu[G]jah, we sing") == ["Halle|lu|jah, ", "we ", "sing"]
}

test "a long chord reaches over short words, as far as the next chord" {
  expect wrap_points("[Cmaj7]I am on my way") == ["I am on ", "my ", "way"]
  expect wrap_points("[Cmaj7]I [G]am on") == ["I ", "am ", "on"]
}

expect wrap_points("[G] [C] [D]") == [" ", " ", ""]
expect wrap_points("[Am]Очи чёрные") == ["Очи ", "чёрные"]
expect wrap_points("") == []

// The line's clusters, with each phrase that runs against it in angle brackets.
fn clustered(line: Str) -> List<Text> {
  clusters_of(read_runs(line, 0)).map(cluster => {
    phrase = cluster.phrase.map(typed_as).join("")
    typed_as(cluster.word)
      + (if phrase.is_empty() { "" } else { "<{phrase}>" })
      + typed_as(cluster.tail)
  })
}

fn typed_as(word: Word) -> Text {
  word.pieces
    .map(piece => (piece.bracket.map(bracket => "[{bracket.sign.name()}]") else "") + piece.text)
    .join("")
}

test "a phrase is whole, though a long chord before it could reach over its first word" {
  expect clustered("[Cmaj7]I שלום עליכם [G]you") == ["[Cmaj7]I ", "<שלום עליכם> ", "[G]you"]
  expect clustered("שלום ב-[G]New [D]York") == ["שלום ", "ב-<[G]New [D]York>"]
  expect clustered("שלום Route 66 cafe\u{301}") == ["שלום ", "<Route 66 cafe\u{301}>"]
  expect clustered("Oh [C][G]سَلامٌ[D]") == ["Oh ", "<[C][G]سَلامٌ>[D]"]
}

test "the punctuation around a phrase is the line's, unless it pairs with the phrase's own" {
  expect clustered("Oh (שלום, עליכם), you") == ["Oh ", "(<שלום, עליכם>), ", "you"]
  expect clustered("(Oh שלום) you") == ["(Oh ", "<שלום>) ", "you"]
  expect clustered("Oh שלום (עליכם) you") == ["Oh ", "<שלום (עליכם)> ", "you"]
  expect clustered(`Oh [C]"שלום" you`) == ["Oh ", `<[C]"שלום"> `, "you"]
}

table Stroke | text: Str  | is_rtl: Bool? {
  latin      | "x"        | false
  accented   | "e\u{301}" | false
  wide       | "空"       | false
  hebrew     | "שָׁ"        | true
  arabic     | "س"        | true
  space      | " "        | none
  digit      | "2"        | none
  open       | "("        | none
  quote      | "\""       | none
  chord      | "[G]"      | none
  long_chord | "[Cmaj7]"  | none
}

test "a line's phrases have all the letters that run against it, and no others" (
  strokes: List<Stroke>,
) {
  line = strokes.map(stroke => stroke.text).join("")
  marked = clustered(line).join("")
  expect marked.replace("<", "").replace(">", "") == line
  letters = strokes.filter(stroke => stroke.is_rtl is not none)

  // The line turns between two letters just where their directions differ.
  var expected: List<Text> = [""]
  for at, letter in letters {
    if at > 0 and letter.is_rtl != letters[at - 1].is_rtl { expected.push("") }
    expected[expected.size - 1].add(letter.text)
  }

  var found = marked.replace("<", ">")
  for other in Stroke.all.filter(stroke => stroke.is_rtl is none) {
    found = found.replace(other.text, "")
  }

  expect found.trim_suffix(">") == expected.join(">")
}
