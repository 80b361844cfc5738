// Finds which way a lyric runs, and the phrases in it that run the other way. A browser would do
// that for plain text, but doesn't for the boxes that keep each chord on its syllable.
import unicode { graphemes, is_digit, is_letter, split_prefix_where }
import ./lyric { Run }

pub type Direction = ltr | rtl

pub fn Direction.opposite(self) -> Direction {
  if self is :ltr { :rtl } else { :ltr }
}

// Hebrew, Arabic and the other scripts that run from the right have blocks of their own.
table is_in_rtl_block(char: Char) -> Bool {
  '\u{590}'..='\u{8ff}'     => true
  '\u{fb1d}'..='\u{fdff}'   => true
  '\u{fe70}'..='\u{fefc}'   => true
  '\u{10800}'..='\u{10fff}' => true
  '\u{1e800}'..='\u{1efff}' => true
  else                      => false
}

const left_to_right_mark = '\u{200e}'
const right_to_left_mark = '\u{200f}'

// Spaces, digits and most punctuation have no direction of their own.
fn direction_of(char: Char) -> Direction? {
  if char == right_to_left_mark or (is_in_rtl_block(char) and not is_digit(char)) { return :rtl }
  if char == left_to_right_mark or is_letter(char) { :ltr } else { none }
}

pub fn has_direction(text: Str) -> Bool { text.chars.any(char => direction_of(char) is not none) }

// A line runs in the direction of its first word.
pub fn line_direction(runs: [Run]) -> Direction {
  for run in runs {
    for char in run.text.chars {
      if direction_of(char) is some(direction) { return direction }
    }
  }

  :ltr
}

// These count the bytes of a line's words, without its brackets.
type Phrase { start: Size, end: Size }

// Where each phrase that runs against the line begins, and then where it ends.
pub fn turns_in(runs: [Run]) -> List<Size> {
  text = runs.map(run => run.text).join("")
  var turns = List<Size>()
  for phrase in phrases_in(runs) {
    // The punctuation after a phrase is the line's, unless it closes what the phrase has opened.
    is_open = has_unclosed_pair(text[phrase.start..phrase.end])
    closing = if is_open { leading_punctuation(text[phrase.end..]) } else { 0 }
    turns.extend([phrase.start, phrase.end + closing])
  }

  turns
}

// A phrase goes from its first letter to its last letter or digit.
fn phrases_in(runs: [Run]) -> List<Phrase> {
  line = line_direction(runs)
  var phrases = List<Phrase>()
  var at = 0, is_inside = false
  for run in runs {
    (run_start, first_letter) = (at, at + leading_punctuation(run.text))
    for letter in graphemes(run.text) {
      char = letter.chars.first() else panic("a grapheme is never empty")
      direction = direction_of(char)
      if direction == line { is_inside = false }
      if direction == line.opposite() and not is_inside {
        // A chord that's over an opening quote has to go with the word that follows.
        start = if run.bracket is not none and at == first_letter { run_start } else { at }
        phrases.push(Phrase { start, end: start })
        is_inside = true
      }

      at += letter.size
      if is_inside and (direction is not none or is_digit(char)) {
        phrases[phrases.size - 1].end = at
      }
    }
  }

  phrases
}

// How many bytes come before the text's first letter or space.
fn leading_punctuation(text: Str) -> Size {
  split_prefix_where(text, char => direction_of(char) is none and not char.is_space()).0.size
}

fn has_unclosed_pair(text: Str) -> Bool {
  text.count("\"") % 2 == 1
    or [("(", ")"), ("“", "”"), ("«", "»")].any(
      ((open, close)) => text.count(open) > text.count(close)
    )
}
