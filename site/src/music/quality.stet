// What follows a chord's root, such as the "m7" of "Am7", is its suffix. Any suffix that's made of
// the usual signs can be transposed. A quality is one whose notes we know, so that it can be
// listed.
import ./note { Pitch }

// The notes that a chord may have, by how far each is above its root. The signs are those that can
// stand for a tone in a name, or imply it, as 13 does a ninth. Sevenths are stricter.
table Tone      | semitones: Pitch | signs: Str {
  root          | 0                | ""
  flat_second   | 1                | "b2 -2 b9 -9 alt"
  second        | 2                | "2 9 11 13"
  minor_third   | 3                | "#2 +2 b3 #9 +9 9+ alt"
  major_third   | 4                | "add3"
  fourth        | 5                | "sus 4 11 13"
  flat_fifth    | 6                | "#4 +4 b5 -5 5- #11 +11 11+ dim ° o7 ø alt"
  fifth         | 7                | ""
  sharp_fifth   | 8                | "#5 + aug b6 -6 b13 -13 alt"
  sixth         | 9                | "6 13"
  flat_seventh  | 10               | ""
  major_seventh | 11               | ""
}

fn Tone.at(semitones: Pitch) -> Tone {
  claim result.semitones == semitones

  Tone.all[semitones]
}

// The tones are semitones above the root. Guitarists often leave the fifth out of larger chords.
pub table Quality | suffixes: Str           | needed_tones: [Pitch] | may_add_fifth: Bool {
  major           | "|maj|M"                | [0, 4, 7]             | false
  minor           | "m|min|-"               | [0, 3, 7]             | false
  power           | "5"                     | [0, 7]                | false
  sus2            | "sus2"                  | [0, 2, 7]             | false
  sus4            | "sus4|sus"              | [0, 5, 7]             | false
  sixth           | "6"                     | [0, 4, 9]             | true
  minor6          | "m6|min6"               | [0, 3, 9]             | true
  seventh         | "7"                     | [0, 4, 10]            | true
  major7          | "maj7|Maj7|M7|Δ|Δ7"     | [0, 4, 11]            | true
  minor7          | "m7|min7|-7"            | [0, 3, 10]            | true
  seventh_sus4    | "7sus4|7sus"            | [0, 5, 10]            | true
  add9            | "add9|add2|(add9)"      | [0, 2, 4]             | true
  ninth           | "9"                     | [0, 2, 4, 10]         | true
  augmented       | "aug|+"                 | [0, 4, 8]             | false
  diminished      | "dim|°"                 | [0, 3, 6]             | false
  diminished7     | "dim7|°7|o7"            | [0, 3, 6, 9]          | false
  half_diminished | "m7b5|m7(b5)|m7-5|ø|ø7" | [0, 3, 6, 10]         | false
}

pub fn Quality.allows(self, tone: Pitch) -> Bool {
  @needed_tones.has(tone) or (@may_add_fifth and tone == Tone.fifth.semitones)
}

const qualities_by_suffix = index_qualities()

fn index_qualities() -> Map<Text, Quality> {
  var qualities = Map<Text, Quality>()
  for quality in Quality.all {
    for suffix in quality.suffixes.split('|') { qualities[suffix] = quality }
  }

  qualities
}

pub fn quality_of(suffix: Str) -> Quality? { qualities_by_suffix.get(suffix) }

// What sort of chord it is. Only a quality has several names.
pub type Kind = known(Quality) | other(suffix: Text)

pub fn kind_named(suffix: Str) -> Kind {
  if quality_of(suffix) is some(quality) { :known(quality) } else { :other(suffix) }
}

const root_alone: [Pitch] = [Tone.root.semitones]

// Names such as C2 and G13 are used loosely, and don't say which notes may be left out.
pub fn Kind.needed_tones(self) -> [Pitch] {
  if self is :known(quality) { quality.needed_tones } else { root_alone }
}

pub fn Kind.allows(self, tone: Pitch) -> Bool {
  match self {
    :known(quality) => quality.allows(tone)
    :other(suffix) => could_have(suffix, tone)
  }
}

// Where one sign begins another, the longer comes first.
const signs =
  "maj Maj min dim aug sus add alt omit no o7 m M Δ ° ø + - # b ( ) , * /9 11 13 2 3 4 5 6 7 9"

const sign_list: List<Text> = signs.words().list().map(sign => Text(sign))

// This is what tells "[Bm7]" from "[Bridge]".
pub fn is_suffix(text: Str) -> Bool {
  // After transposing, a leading sharp or flat would read as part of the root.
  if text.starts_with("#") or text.starts_with("b") { return false }
  var rest = text
  while not rest.is_empty() {
    sign = sign_list.first_where(sign => rest.starts_with(sign)) else return false
    rest = rest[sign.size..]
  }

  true
}

// A suffix's third is read in three ways, for three jobs. They agree on an ordinary name, and none
// can stand in for another without changing a sheet.
//
// | Suffix | has_minor_third | third_of | allowed_third |
// | m9     | true            | minor    | minor         |
// | 2      | false           | none     | major         |
// | (m9)   | false           | minor    | minor         |
// | *m9    | false           | minor    | major         |

// For spelling a root and guessing a key, which only lean one way or the other. So it goes by the
// very first sign, even if that's a parenthesis.
pub fn has_minor_third(suffix: Str) -> Bool {
  if suffix.starts_with("maj") { return false }
  ["m", "-", "dim", "°", "o7", "ø"].any(sign => suffix.starts_with(sign))
}

// For whether a chord fits a key, which a third that isn't played can't count against. Parentheses
// and stars are dropped, since they'd hide the signs of (5), 5* and omit(3).
pub fn third_of(suffix: Str) -> Pitch? {
  plain = suffix.replace("(", "").replace(")", "").replace("*", "")
  is_left_out = plain.cut_text("add").0 is "5" | "2" | "4"
    or ["sus", "no3", "omit3"].any(sign => plain.contains(sign))
  if is_left_out and not plain.contains("add3") { return none }
  if has_minor_third(plain) { Tone.minor_third.semitones } else { Tone.major_third.semitones }
}

// For checking a fingering. There's always one, since guitarists play C2 with an E as well as
// without. Only the first sign matters here, so only a parenthesis before that is dropped.
fn allowed_third(suffix: Str) -> Tone {
  if has_minor_third(suffix.trim_prefix("(")) { :minor_third } else { :major_third }
}

// Whether a fingering may have this tone, if the suffix isn't that of a quality.
fn could_have(suffix: Str, semitones: Pitch) -> Bool {
  tone = Tone.at(semitones)
  tone is :root | :fifth
    or tone == allowed_third(suffix)
    or has_any(suffix, tone.signs)
    or is_seventh_of(suffix, tone)
}

fn is_seventh_of(suffix: Str, tone: Tone) -> Bool {
  short = shortened(suffix)
  if not has_seventh(short) { return false }
  (is_major, is_diminished) = (has_any(short, "M Δ #7"), has_any(short, "dim ° o7"))
  match tone {
    // A diminished seventh sounds as a sixth does.
    :sixth => if is_major { has_any(short, "dim7 °7 o7") } else { is_diminished }
    :flat_seventh => short.contains("b7") or not (is_major or is_diminished)

    // Some write a major seventh as +7 or 7+, though others mean a sharp fifth by that.
    :major_seventh => is_major or (has_any(short, "+7 7+") and not has_any(short, "7+5 7+9 7+11"))
    else => false
  }
}

// Writes every "maj" as "M". Most parentheses stay, since they tell (9) from 9. But m(maj9) and
// (m9) add nothing: they name the chord itself, so a parenthesis before an M or an m is dropped.
fn shortened(suffix: Str) -> Text {
  suffix.replace("maj", "M").replace("Maj", "M").replace("(M", "M").replace("(m", "m")
}

// A 9, 11 or 13 brings a seventh with it, unless it's only added, as in add9, (9) or 6/9.
fn has_seventh(short: Str) -> Bool {
  // The parenthesis of omit(7) adds nothing either, and would only hide its sign.
  if has_any(short.replace("(", ""), "no7 omit7") { return false }
  var stem = short
  for sign in "add no omit ( 6 /".words() { stem = stem.cut_text(sign).0 }
  has_any(short, "7 Δ ø alt mM") or has_any(stem, "9 11 13")
}

fn has_any(suffix: Str, wanted: Str) -> Bool {
  wanted.words().list().any(sign => suffix.contains(sign))
}
