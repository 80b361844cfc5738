// What follows a chord's root, such as the "m7" of "Am7", is its suffix. Any suffix that's made of
// the usual signs can be transposed. A quality is one whose notes we know, so that it can be drawn.
import ./note { Pitch }

// The tones are semitones above the root. Guitarists often leave the fifth out of larger chords.
pub table Quality | suffixes: Str           | needed_tones: [Pitch] | may_add_fifth: Bool {
  major           | "|maj|M"                | [0, 4, 7]             | false
  minor           | "m|min|-"               | [0, 3, 7]             | false
  power           | "5"                     | [0, 7]                | false
  sus2            | "sus2"                  | [0, 2, 7]             | false
  sus4            | "sus4|sus"              | [0, 5, 7]             | false
  sixth           | "6"                     | [0, 4, 9]             | true
  minor6          | "m6|min6"               | [0, 3, 9]             | true
  seventh         | "7"                     | [0, 4, 10]            | true
  major7          | "maj7|Maj7|M7|Δ|Δ7"     | [0, 4, 11]            | true
  minor7          | "m7|min7|-7"            | [0, 3, 10]            | true
  seventh_sus4    | "7sus4|7sus"            | [0, 5, 10]            | true
  add9            | "add9|add2|(add9)"      | [0, 2, 4]             | true
  ninth           | "9"                     | [0, 2, 4, 10]         | true
  augmented       | "aug|+"                 | [0, 4, 8]             | false
  diminished      | "dim|°"                 | [0, 3, 6]             | false
  diminished7     | "dim7|°7|o7"            | [0, 3, 6, 9]          | false
  half_diminished | "m7b5|m7(b5)|m7-5|ø|ø7" | [0, 3, 6, 10]         | false
}

pub fn Quality.allows(self, tone: Pitch) -> Bool {
  @needed_tones.has(tone) or (@may_add_fifth and tone == 7)
}

const qualities_by_suffix = index_qualities()

fn index_qualities() -> Map<Text, Quality> {
  var qualities = Map<Text, Quality>()
  for quality in Quality.all {
    for suffix in quality.suffixes.split('|') { qualities[suffix] = quality }
  }

  qualities
}

pub fn quality_of(suffix: Str) -> Quality? { qualities_by_suffix.get(suffix) }

// Where one sign begins another, the longer comes first.
const signs =
  "maj Maj min dim aug sus add alt omit no o7 m M Δ ° ø + - # b ( ) , * /9 11 13 2 3 4 5 6 7 9"

// This is what tells "[Bm7]" from "[Bridge]".
pub fn is_suffix(text: Str) -> Bool {
  // After transposing, a leading sharp or flat would read as part of the root.
  if text.starts_with("#") or text.starts_with("b") { return false }
  var rest = text
  while not rest.is_empty() {
    sign = signs.words().list().first_where(sign => rest.starts_with(sign)) else return false
    rest = rest[sign.size..]
  }

  true
}

pub fn has_minor_third(suffix: Str) -> Bool {
  if suffix.starts_with("maj") { return false }
  ["m", "-", "dim", "°", "o7", "ø"].any(sign => suffix.starts_with(sign))
}

// How many semitones a chord's third is above its root, if it has one. This reads any suffix, and
// not just those that can be drawn.
pub fn third_of(suffix: Str) -> Pitch? {
  plain = suffix.replace("(", "").replace(")", "").replace("*", "")
  is_left_out = plain.cut_text("add").0 is "5" | "2" | "4"
    or ["sus", "no3", "omit3"].any(sign => plain.contains(sign))
  if is_left_out and not plain.contains("add3") { return none }
  if has_minor_third(plain) { 3 } else { 4 }
}
