// Reads one line of lyrics, such as "A[G]mazing [G7]grace".
import ../music/chord { Chord }

// A place in the song's text. Lines count from 0, and `start` and `end` are bytes of that line.
pub data Span { line: Size, start: Size, end: Size }

// What's between a pair of brackets. Only a chord is transposed. An optional chord is one in
// parentheses, such as "(F)".
pub type Sign = chord(chord: Chord, is_optional: Bool) | cue(Text) | unknown(Text)

// The span includes the brackets themselves.
pub data Bracket { span: Span, sign: Sign }

// A bracket, and the text that it stands over. Text before a line's first bracket has none.
pub data Run { bracket: Bracket?, text: Text }

pub fn Sign.name(self) -> Text {
  match self {
    :chord(chord, is_optional) => if is_optional { "({chord.name()})" } else { chord.name() }
    :cue(text) | :unknown(text) => text
  }
}

pub fn Bracket.chord(self) -> Chord? {
  if @sign is :chord(chord, _) { chord } else { none }
}

pub fn Run.chord(self) -> Chord? { (try @bracket).chord() }

pub fn Run.has_music(self) -> Bool { @chord() is not none or not @text.is_blank() }

pub fn Run.byte_count(self) -> Int {
  bracket = @bracket else return @text.size
  bracket.span.end - bracket.span.start + @text.size
}

// The part of the line that a run was read from.
pub spec fn Run.as_typed(self, text: Str) -> [u8] {
  bracket = @bracket else return @text.bytes
  bracket.as_typed(text) + @text.bytes
}

pub spec fn Bracket.as_typed(self, text: Str) -> [u8] {
  if @span.start <= @span.end <= text.size { text.bytes[@span.start..@span.end] } else { [] }
}

// The span is just one pair of brackets, and the sign is what's between them.
spec fn Bracket.is_typed_in(self, text: Str) -> Bool {
  (open, close) = (@span.start, @span.end - 1)
  open < close < text.size
    and text[open] == '['
    and text[close] == ']'
    and every at in open + 1..close { text[at] != '[' and text[at] != ']' }
    and @sign == read_sign(text[open + 1..close])
}

// The run's words begin at the letter after its bracket.
pub spec fn Run.is_in_place(self, text: Str, line: Size) -> Bool {
  opaque
  bracket = @bracket else return true
  bracket.span.line == line
    and bracket.is_typed_in(text)
    and appears_at(text, @text, bracket.span.end)
}

spec fn has_no_pair(text: [u8]) -> Bool {
  every close in 0..text.size {
    every open in 0..close { text[open] != '[' or text[close] != ']' }
  }
}

// Reads the line from byte `from` on. A bracket that has no partner is left among the words.
pub fn read_runs(text: Str, line: Size, from: Size = 0) -> List<Run> {
  require from <= text.size

  // No letter is lost, added or moved.
  claim result.flat_map(run => run.as_typed(text)) == text.bytes[from..]
  claim every run in result { run.is_in_place(text, line) }
  claim every i in 1..result.size { result[i].bracket is not none }

  // No chord is left among the words.
  claim every run in result { has_no_pair(run.text) }

  var runs = List<Run>()
  var bracket: Bracket? = none
  var run_start = from
  var opened: Size? = none
  for at in from..text.size {
    invariant from <= run_start <= at
    invariant (bracket is none) == runs.is_empty()
    invariant every i in 1..runs.size { runs[i].bracket is not none }
    invariant runs.flat_map(run => run.as_typed(text)) + Run { bracket, text: "" }.as_typed(text)
      == text.bytes[from..run_start]
    invariant every run in runs { run.is_in_place(text, line) }
    invariant every run in runs { has_no_pair(run.text) }
    invariant if bracket is some(last) {
      last.span.line == line and last.span.end == run_start and last.is_typed_in(text)
    }

    invariant has_no_pair(text.bytes[run_start..at])
    invariant match opened {
      some(open) => run_start <= open < at
        and text[open] == '['
        and every i in open + 1..at { text[i] != '[' and text[i] != ']' }
      none => every i in run_start..at { text[i] != '[' }
    }

    if text[at] == '[' { opened = at }
    if text[at] != ']' { continue }
    start = opened.take() else continue
    runs.push(Run { bracket, text: text[run_start..start] })
    bracket = Bracket {
      span: Span { line, start, end: at + 1 },
      sign: read_sign(text[start + 1..at]),
    }

    run_start = at + 1
  }

  runs.push(Run { bracket, text: text[run_start..] })
  prove runs.flat_map(run => run.as_typed(text)) == text.bytes[from..]
  proof filter_flat_map(runs, run => not run.is_empty(), run => run.as_typed(text))
  runs.retain(run => not run.is_empty())
  runs
}

fn Run.is_empty(self) -> Bool { @bracket is none and @text.is_empty() }

pub fn read_sign(text: Str) -> Sign {
  inside = text.trim().strip_prefix("(")?.strip_suffix(")")
  if Chord.parse(inside else text) is some(chord) { return :chord(chord, inside is not none) }
  if text.strip_prefix("*") is some(cue) { return :cue(cue) }
  is_bar_line = text.bytes.all(byte => "|:/%.- ".has(byte))
  if is_bar_line or is_repeat_count(text) or text is "N.C." | "NC" { return :cue(text) }
  :unknown(text)
}

// Such as "x2", "2x" or "(x2)".
pub fn is_repeat_count(text: Str) -> Bool {
  bare = text.trim_prefix("(").trim_suffix(")").replace("×", "x").lower_ascii()
  count = bare.strip_prefix("x") else bare.strip_suffix("x") else return false
  count.parse_digits(10) is not none
}
