// Reads one line of lyrics, such as "A[G]mazing [G7]grace".
import ../music/chord { Chord }

// A place in the song's text. Lines count from 0, and `start` and `end` are bytes of that line.
pub data Span { line: Size, start: Size, end: Size }

// What's between a pair of brackets. Only a chord is transposed. An optional chord is one in
// parentheses, such as "(F)".
pub type Sign = chord(chord: Chord, is_optional: Bool) | cue(Text) | unknown(Text)

// The span includes the brackets themselves.
pub data Bracket { span: Span, sign: Sign }

// A bracket, and the text that it stands over. Text before a line's first bracket has none.
pub data Run { bracket: Bracket?, text: Text }

pub fn Sign.name(self) -> Text {
  match self {
    :chord(chord, is_optional) => if is_optional { "({chord.name()})" } else { chord.name() }
    :cue(text) | :unknown(text) => text
  }
}

pub fn Bracket.chord(self) -> Chord? {
  if @sign is :chord(chord, _) { chord } else { none }
}

pub fn Run.chord(self) -> Chord? { (try @bracket).chord() }

// Reads the line from byte `from` on. A bracket that has no partner is left among the words.
pub fn read_runs(text: Str, line: Size, from: Size = 0) -> List<Run> {
  var runs = List<Run>()
  var bracket: Bracket? = none
  var run_start = from
  var opened: Size? = none
  for at in from..text.size {
    if text[at] == '[' { opened = at }
    if text[at] != ']' { continue }
    start = opened.take() else continue
    runs.push(Run { bracket, text: text[run_start..start] })
    bracket = Bracket {
      span: Span { line, start, end: at + 1 },
      sign: read_sign(text[start + 1..at]),
    }

    run_start = at + 1
  }

  runs.push(Run { bracket, text: text[run_start..] })
  runs.retain(run => run.bracket is not none or not run.text.is_empty())
  runs
}

pub fn read_sign(text: Str) -> Sign {
  inside = text.trim().strip_prefix("(")?.strip_suffix(")")
  if Chord.parse(inside else text) is some(chord) { return :chord(chord, inside is not none) }
  if text.strip_prefix("*") is some(cue) { return :cue(cue) }
  is_bar_line = text.bytes.all(byte => "|:/%.- ".has(byte))
  if is_bar_line or is_repeat_count(text) or text is "N.C." | "NC" { return :cue(text) }
  :unknown(text)
}

// Such as "x2", "2x" or "(x2)".
pub fn is_repeat_count(text: Str) -> Bool {
  bare = text.trim_prefix("(").trim_suffix(")").replace("×", "x").lower_ascii()
  count = bare.strip_prefix("x") else bare.strip_suffix("x") else return false
  count.parse_digits(10) is not none
}
