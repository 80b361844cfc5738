// What follows a chord's root, such as the "m7" of "Am7", is its suffix. Any suffix that's made of
// the usual signs can be transposed. A quality is one whose notes we know, so that it can be
// listed.
import ./note { Pitch }

// The tones are semitones above the root. Guitarists often leave the fifth out of larger chords.
pub table Quality | suffixes: Str           | needed_tones: [Pitch] | may_add_fifth: Bool {
  major           | "|maj|M"                | [0, 4, 7]             | false
  minor           | "m|min|-"               | [0, 3, 7]             | false
  power           | "5"                     | [0, 7]                | false
  sus2            | "sus2"                  | [0, 2, 7]             | false
  sus4            | "sus4|sus"              | [0, 5, 7]             | false
  sixth           | "6"                     | [0, 4, 9]             | true
  minor6          | "m6|min6"               | [0, 3, 9]             | true
  seventh         | "7"                     | [0, 4, 10]            | true
  major7          | "maj7|Maj7|M7|Δ|Δ7"     | [0, 4, 11]            | true
  minor7          | "m7|min7|-7"            | [0, 3, 10]            | true
  seventh_sus4    | "7sus4|7sus"            | [0, 5, 10]            | true
  add9            | "add9|add2|(add9)"      | [0, 2, 4]             | true
  ninth           | "9"                     | [0, 2, 4, 10]         | true
  augmented       | "aug|+"                 | [0, 4, 8]             | false
  diminished      | "dim|°"                 | [0, 3, 6]             | false
  diminished7     | "dim7|°7|o7"            | [0, 3, 6, 9]          | false
  half_diminished | "m7b5|m7(b5)|m7-5|ø|ø7" | [0, 3, 6, 10]         | false
}

pub fn Quality.allows(self, tone: Pitch) -> Bool {
  @needed_tones.has(tone) or (@may_add_fifth and tone == 7)
}

const qualities_by_suffix = index_qualities()

fn index_qualities() -> Map<Text, Quality> {
  var qualities = Map<Text, Quality>()
  for quality in Quality.all {
    for suffix in quality.suffixes.split('|') { qualities[suffix] = quality }
  }

  qualities
}

pub fn quality_of(suffix: Str) -> Quality? { qualities_by_suffix.get(suffix) }

// What sort of chord it is. Only a quality has several names.
pub type Kind = known(Quality) | other(suffix: Text)

pub fn kind_named(suffix: Str) -> Kind {
  if quality_of(suffix) is some(quality) { :known(quality) } else { :other(suffix) }
}

const root_alone: [Pitch] = [0]

// Names such as C2 and G13 are used loosely, and don't say which notes may be left out.
pub fn Kind.needed_tones(self) -> [Pitch] {
  if self is :known(quality) { quality.needed_tones } else { root_alone }
}

pub fn Kind.allows(self, tone: Pitch) -> Bool {
  match self {
    :known(quality) => quality.allows(tone)
    :other(suffix) => could_have(suffix, tone)
  }
}

fn could_have(suffix: Str, tone: Pitch) -> Bool {
  third = if has_minor_third(suffix.trim_prefix("(")) { 3 } else { 4 }
  tone is 0 | 7 or tone == third or has_any(suffix, signs_for(tone)) or is_seventh_of(suffix, tone)
}

fn has_any(suffix: Str, wanted: Str) -> Bool {
  wanted.words().list().any(sign => suffix.contains(sign))
}

fn is_seventh_of(suffix: Str, tone: Pitch) -> Bool {
  short = suffix.replace("maj", "M").replace("Maj", "M").replace("(M", "M").replace("(m", "m")
  if not has_seventh(short) { return false }
  (is_major, is_diminished) = (has_any(short, "M Δ #7"), has_any(short, "dim ° o7"))
  match tone {
    9 => if is_major { has_any(short, "dim7 °7 o7") } else { is_diminished }
    10 => short.contains("b7") or not (is_major or is_diminished)

    // Some write a major seventh as +7 or 7+, though others mean a sharp fifth by that.
    11 => is_major or (has_any(short, "+7 7+") and not has_any(short, "7+5 7+9 7+11"))
    else => false
  }
}

// A 9, 11 or 13 brings a seventh with it, unless it's only added, as in add9, (9) or 6/9.
fn has_seventh(short: Str) -> Bool {
  if has_any(short.replace("(", ""), "no7 omit7") { return false }
  var stem = short
  for sign in "add no omit ( 6 /".words() { stem = stem.cut_text(sign).0 }
  has_any(short, "7 Δ ø alt mM") or has_any(stem, "9 11 13")
}

// The signs that can stand for a tone, or imply it, as 13 does a ninth. Sevenths are stricter.
table signs_for(tone: Pitch) -> Str {
  0 or 7 or 10 or 11 => ""
  1                  => "b2 -2 b9 -9 alt"
  2                  => "2 9 11 13"
  3                  => "#2 +2 b3 #9 +9 9+ alt"
  4                  => "add3"
  5                  => "sus 4 11 13"
  6                  => "#4 +4 b5 -5 5- #11 +11 11+ dim ° o7 ø alt"
  8                  => "#5 + aug b6 -6 b13 -13 alt"
  9                  => "6 13"
}

// Where one sign begins another, the longer comes first.
const signs =
  "maj Maj min dim aug sus add alt omit no o7 m M Δ ° ø + - # b ( ) , * /9 11 13 2 3 4 5 6 7 9"

// This is what tells "[Bm7]" from "[Bridge]".
pub fn is_suffix(text: Str) -> Bool {
  // After transposing, a leading sharp or flat would read as part of the root.
  if text.starts_with("#") or text.starts_with("b") { return false }
  var rest = text
  while not rest.is_empty() {
    sign = signs.words().list().first_where(sign => rest.starts_with(sign)) else return false
    rest = rest[sign.size..]
  }

  true
}

pub fn has_minor_third(suffix: Str) -> Bool {
  if suffix.starts_with("maj") { return false }
  ["m", "-", "dim", "°", "o7", "ø"].any(sign => suffix.starts_with(sign))
}

// How many semitones a chord's third is above its root, if it has one. This reads any suffix, and
// not just those of a quality.
pub fn third_of(suffix: Str) -> Pitch? {
  plain = suffix.replace("(", "").replace(")", "").replace("*", "")
  is_left_out = plain.cut_text("add").0 is "5" | "2" | "4"
    or ["sus", "no3", "omit3"].any(sign => plain.contains(sign))
  if is_left_out and not plain.contains("add3") { return none }
  if has_minor_third(plain) { 3 } else { 4 }
}
