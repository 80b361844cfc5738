fn outline(text: Str) -> List<Text> {
  read_runs(text, 0).map(run => "{run.bracket?.sign.name() else ""}>{run.text}")
}

expect outline("A[G]mazing [Bb7]grace") == [">A", "G>mazing ", "B♭7>grace"]
expect outline("[G][C] [D]") == ["G>", "C> ", "D>"]
expect outline("half [G typed [C]here]") == [">half [G typed ", "C>here]"]
expect outline("") == []

test "cues are told from mistyped chords" {
  expect read_sign(each("N.C.", "x2", "(3x)", "|", "*softly", "")) is :cue(_)
  expect read_sign(each("am", "H7", "Gmjaor", "x")) is :unknown(_)
}

test "one chord in one pair of parentheses is optional" {
  expect read_sign(each("(F)", " (Bb/D) ", "(Am7(b5))")) is :chord(_, true)
  expect read_sign(each("F", "C(add9)")) is :chord(_, false)
  expect read_sign(each("(F", "((F))", "(F G)", "(Hm)", "()")) is :unknown(_)
}

type Typed = open | close | chord | word | accent | space

table keys_for(typed: Typed) -> Str {
  :open   => "["
  :close  => "]"
  :chord  => "[F♯m]"
  :word   => "la"
  :accent => "é🎸"
  :space  => " "
}

test "the runs and their spans give back just what was typed" (typed: List<Typed>) {
  text = typed.map(keys_for).join("")
  var again = ""
  for run in read_runs(text, 0) {
    if run.bracket is some(bracket) { again.add(text[bracket.span.start..bracket.span.end]) }
    again.add(run.text)
  }

  expect again == text
}
