// The fingerings that a song gives its own chords, as in "{define: G 320033}".
import unicode { graphemes }
import ../music/chord { Chord }
import ../music/note { Note, Pitch, pitch_of, respell_within }
import ./diagram { fits_diagram, frets_shown }
import ./shape {
  Finger, Fret, Frets, Shape, Sound, highest_fret, is_held, is_open_chord, plays_or_inverts,
  plays_with_bass_lowest, sound_of, tones,
}

// Why a definition can't be used, in words for its writer.
pub data Unusable { reason: Text }

pub type OwnShapes { by_sound: Map<Sound, Shape> = Map() }
  // No definition can make the guitarist play another chord than the one that it names.
  claim every sound, shape in @by_sound { plays_or_inverts(shape.frets, 0, sound) }

pub fn OwnShapes.new() -> OwnShapes { OwnShapes {} }

pub fn OwnShapes.get(self, sound: Sound) -> Shape? {
  claim if result is some(shape) { plays_or_inverts(shape.frets, 0, sound) }

  @by_sound.get(sound)
}

pub fn OwnShapes.define(edit self, definition: Str) {
  // A chord keeps the first shape that it's given.
  claim every sound, shape in old @by_sound { @by_sound.get(sound) == shape }
  claim if fails { identical(self, old self) }

  (name, rest) = definition.cut(' ')
  if name.is_empty() { fail Unusable { reason: unreadable } }
  chord = Chord.parse(name) else fail Unusable { reason: "“{name}” isn't a chord name." }
  shape = read_shape(chord, rest else "")
  if @by_sound.has(shape.sound) {
    fail Unusable { reason: "The song already has a fingering for {chord.name()}." }
  }

  @by_sound[shape.sound] = shape
}

const unreadable = "Give a chord and six frets, as in “G 320033” or “G frets 3 2 0 0 3 3”."

fn read_shape(chord: Chord, text: Str) -> Shape {
  claim if succeeds {
    result.sound == sound_of(chord) and plays_or_inverts(result.frets, 0, result.sound)
  }

  claim if succeeds and chord.bass is not none {
    plays_with_bass_lowest(result.frets, 0, result.sound)
  }

  // It's easy just if a string is open, at most four are held, and no finger holds two.
  claim if succeeds {
    result.is_easy
      == (result.frets.has(0)
        and result.frets.count(fret => fret is not none and fret != 0) <= 4
        and every finger in 1..=4 { result.fingers.count(other => other == finger) <= 1 })
  }

  (frets, fingers) = read_strings(text.lower_ascii())
  if frets.all(fret => fret is none) { fail Unusable { reason: "It plays no string." } }
  shape = Shape { sound: sound_of(chord), frets, fingers, is_easy: is_open_chord(frets, fingers) }
  if not fits_diagram(shape) {
    fail Unusable { reason: "It doesn't fit the diagram's {frets_shown} frets." }
  }

  if not plays_as_named(frets, chord) { fail Unusable { reason: why_not(chord, frets) } }
  shape
}

// C/C has the same sound as C, so only its slash says that it may not be inverted.
fn plays_as_named(frets: Frets, chord: Chord) -> Bool {
  sound = sound_of(chord)
  if chord.bass is none {
    plays_or_inverts(frets, 0, sound)
  } else {
    plays_with_bass_lowest(frets, 0, sound)
  }
}

const highest_base_fret = 20
type BaseFret = Int where 1 <= it <= highest_base_fret

// Reads "320033", or ChordPro's "base-fret 5 frets 1 3 3 2 1 1 fingers 1 3 4 2 1 1".
fn read_strings(text: Str) -> (Frets, [Finger; 6]) {
  typed = text.words().list()
  (base, words) = match typed {
    [short] => return (read_frets(graphemes(short).list(), 1), [0; 6])
    ["base-fret", number, "frets", ..] => (read_base(number), typed[3..])
    ["frets", ..] => (1, typed[1..])
    else => fail Unusable { reason: unreadable }
  }

  end = words.find("fingers") else return (read_frets(words, base), [0; 6])
  frets = read_frets(words[..end], base)
  (frets, read_fingers(words[end + 1..], frets))
}

fn read_base(word: Str) -> BaseFret {
  if word.parse_digits(10) is some(number) and BaseFret.of(number) is some(base) { return base }
  fail Unusable { reason: "Give the base fret as a number from 1 to {highest_base_fret}." }
}

fn is_left_out(word: Str) -> Bool { word is "x" | "n" | "-1" }

fn read_frets(words: [Str], base: BaseFret) -> Frets {
  if words.size != 6 { fail Unusable { reason: unreadable } }
  var frets: Frets = [none; 6]
  for string, word in words {
    if is_left_out(word) { continue }
    number = word.parse_digits(10) else fail Unusable { reason: unreadable }
    if number > highest_fret - (base - 1) {
      fail Unusable { reason: "It goes past fret {highest_fret}." }
    }

    frets[string] = if number == 0 { 0 } else { number + (base - 1) }
  }

  frets
}

const unreadable_fingers = "Give six fingers, each from 1 to 4, or 0 for none."

fn read_fingers(words: [Str], frets: Frets) -> [Finger; 6] {
  if words.size != 6 { fail Unusable { reason: unreadable_fingers } }
  var fingers: [Finger; 6] = [0; 6]
  for string, word in words {
    if is_left_out(word) or word == "-" { continue }
    number = word.parse_digits(10) else fail Unusable { reason: unreadable_fingers }
    finger = Finger.of(number) else fail Unusable { reason: unreadable_fingers }
    if is_held(frets[string]) { fingers[string] = finger }
  }

  fingers
}

// What's wrong with frets that don't play a chord.
fn why_not(chord: Chord, frets: Frets) -> Text {
  sound = sound_of(chord)
  heard = tones(frets, 0, sound.root).filter_map(tone => tone)
  if heard.first_where(tone => not sound.allows(tone)) is some(stray) {
    return "It sounds {tone_name(chord, stray)}, which isn't a note of {chord.name()}."
  }

  if sound.kind.needed_tones().first_where(tone => not heard.has(tone)) is some(missing) {
    return "It has no {tone_name(chord, missing)}, which {chord.name()} needs."
  }

  "Its lowest note has to be {chord.lowest().name()}, or it's another chord."
}

fn tone_name(chord: Chord, tone: Pitch) -> Text {
  Note.at(chord.root.fifths() + respell_within(pitch_of(7 * tone), -6, 5)).name()
}
