// Keeps Arabic letters in their joined forms where a chord parts them. A browser would do that for
// plain text, but doesn't across the boxes that keep each chord on its syllable.
import unicode { is_default_ignorable, mark_category, split_suffix_where, trim_where }
import ./lyric { Run }

// Which of its neighbours a letter can join.
type Joins = neither | previous | both

const joiner = '\u{200d}'
const non_joiner = '\u{200c}'

// These are Unicode's joining types, for the Arabic script.
fn joins(char: Char) -> Joins {
  match Int(char) {
    0x622..=0x625 | 0x627 | 0x629 | 0x62f..=0x632 | 0x648 | 0x671..=0x673 => :previous
    0x675..=0x677 | 0x688..=0x699 | 0x6c0 | 0x6c3..=0x6cb | 0x6cd | 0x6cf | 0x6d2 => :previous
    0x6d3 | 0x6d5 | 0x6ee | 0x6ef | 0x759..=0x75b | 0x76b | 0x76c | 0x771 | 0x773 => :previous
    0x774 | 0x778 | 0x779 | 0x870..=0x882 | 0x88e | 0x8aa..=0x8ac | 0x8ae => :previous
    0x8b1 | 0x8b2 | 0x8b9 => :previous
    0x621 | 0x670 | 0x674 | 0x887 | 0x888 | 0x8ad => :neither
    0x620..=0x64a | 0x66e..=0x6d1 | 0x6fa..=0x6fc | 0x6ff | 0x750..=0x77f => :both
    0x883..=0x88d | 0x8a0..=0x8c8 => :both
    else => if char == joiner { :both } else { :neither }
  }
}

// Letters join past their vowel marks, and past most of what's invisible.
fn is_passed_over(char: Char) -> Bool {
  (mark_category(char) is not none or is_default_ignorable(char))
    and char != joiner
    and char != non_joiner
}

fn first_letter(text: Str) -> Char? { trim_where(text, is_passed_over).chars.first() }

// The last letter, and the byte at which it begins.
fn last_letter(text: Str) -> (Char, Size)? {
  letters = split_suffix_where(text, is_passed_over).0
  letter = try letters.chars.last()
  (letter, letters.size - "{letter}".size)
}

// What to draw for each piece of a word. Where two would join, each gets an invisible joiner.
pub fn joined_texts(pieces: [Run]) -> List<Text> {
  var texts = pieces.map(piece => piece.text)
  var open: Size? = none
  for at, piece in pieces {
    first = first_letter(piece.text) else continue
    if open is some(before) and joins(first) is not :neither {
      texts[before].push_char(joiner)
      texts[at] = "{joiner}{piece.text}"
    }

    open = if last_letter(piece.text) is some((last, _)) and joins(last) is :both {
      at
    } else {
      none
    }
  }

  texts
}

const lam = '\u{644}'

fn is_alef(char: Char) -> Bool {
  char is '\u{622}' | '\u{623}' | '\u{625}' | '\u{627}' | '\u{671}'
}

spec fn letters_of(runs: [Run]) -> [u8] { runs.flat_map(run => run.text.bytes) }

// Lam and alef are written as one sign, so a chord that's between them stands over it. A lam that
// has a chord of its own stays under that.
pub fn with_whole_ligatures(runs: [Run]) -> List<Run> {
  // The letters and the chords are all kept, each in their own order.
  claim letters_of(result) == letters_of(runs)
  claim result.size == runs.size and every i, run in runs { result[i].bracket == run.bracket }

  var whole = List<Run>()
  for run in runs {
    taken = if first_letter(run.text) is some(first) and is_alef(first) {
      take_lam(edit whole)
    } else {
      ""
    }

    whole.push(Run { bracket: run.bracket, text: taken + run.text })
  }

  whole
}

// Takes off the lam that the words end with, if they do, and its vowel marks.
fn take_lam(edit runs: List<Run>) -> Text {
  claim letters_of(runs) + result.bytes == letters_of(old runs)
  claim runs.size == old runs.size and every i, run in old runs { runs[i].bracket == run.bracket }

  at = runs.find_last_where(run => not run.text.is_empty()) else return ""
  Run { bracket, text } = copy runs[at]
  (letter, start) = last_letter(text) else return ""
  if letter != lam or (start == 0 and bracket is not none) { return "" }
  prove letters_of(runs[at + 1..]).is_empty()
  runs[at].text = text[..start]
  text[start..]
}
