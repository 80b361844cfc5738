// Reading chord names, and transposing them.
import ./keys { SongKey, flat_fifth, sharp_sixth, transpose_note }
import ./note {
  Accidental, Letter, Note, Pitch, pitch_of, read_note, respell_within, steps_add_up, to_ascii,
}
import ./quality { has_minor_third, is_suffix, quality_of, third_of }

pub data Chord { root: Note, suffix: Text = "", bass: Note? = none }

pub fn Chord.parse(text: Str) -> Chord? {
  typed = to_ascii(text.trim())
  (root, rest) = try read_note(typed)
  if is_suffix(rest) { return Chord { root, suffix: rest } }
  (suffix, some(bass_name)) = rest.cut_last('/') else return none
  (bass, left_over) = try read_note(bass_name)
  if not is_suffix(suffix) or not left_over.is_empty() { return none }
  Chord { root, suffix, bass }
}

pub fn Chord.name(self) -> Text {
  upper = @root.name() + @suffix.replace("#", "♯").replace("b", "♭")
  if @bass is some(bass) { "{upper}/{bass.name()}" } else { upper }
}

pub fn Chord.lowest(self) -> Note { @bass else @root }

pub fn Chord.without_bass(self) -> Chord { Chord { ..self, bass: none } }

// Only the root and the third have to be in the key's scale, however they're spelled.
pub fn Chord.fits(self, song_key: SongKey) -> Bool {
  if not song_key.has_pitch(@root.pitch()) { return false }
  third = third_of(@suffix) else return true
  song_key.has_pitch(pitch_of(@root.pitch() + third))
}

// `other` is the same kind of chord, with its root and its bass both this many semitones higher.
pub spec fn Chord.rises_to(self, other: Chord, semitones: Int) -> Bool {
  @root.semitones_to(other.root) == semitones
    and @lowest().semitones_to(other.lowest()) == semitones
    and other.suffix == @suffix
    and (other.bass is none) == (@bass is none)
}

// Any two of the steps between three chords give the third.
pub proof fn rises_add_up(low: Chord, middle: Chord, high: Chord, first: Pitch, second: Pitch) {
  require low.rises_to(middle, first)
  claim middle.rises_to(high, second) == low.rises_to(high, pitch_of(first + second))
}

// How many letters up an interval goes, as it's taught: C up to E♭ is a third, so it isn't D♯.
table is_interval(semitones: Pitch, letters: Int, is_diminished: Bool) -> Bool {
  0 or 1      | 0 | _    => true
  1 or 2      | 1 | _    => true
  3 or 4      | 2 | _    => true
  5 or 6      | 3 | _    => true
  6 or 7 or 8 | 4 | _    => true
  8 or 9      | 5 | _    => true
  10 or 11    | 6 | _    => true
  9           | 6 | true => true
  _           | _ | _    => false
}

// The bass has a letter that suits its interval, unless that would take a double sharp or flat.
spec fn is_named_from(root: Note, bass: Note, is_diminished: Bool) -> Bool {
  opaque
  any letter: Letter {
    is_interval(root.semitones_to(bass), (Int(letter) - Int(root.letter) + 7) % 7, is_diminished)
      and (bass.letter == letter
        or every accidental: Accidental { Note { letter, accidental }.pitch() != bass.pitch() })
  }
}

fn Chord.is_diminished(self) -> Bool { quality_of(@suffix) is some(:diminished | :diminished7) }

const sharp_fourth = 6

pub fn Chord.transposed(self, from: SongKey, to: SongKey) -> Chord {
  require from.is_minor == to.is_minor
  claim @rises_to(result, from.semitones_to(to))
  claim to.agrees_with(result.root)
  claim if result.bass is some(named) { is_named_from(result.root, named, @is_diminished()) }

  // Outside the scale, major chords are borrowed from the flat side, as B♭ is in C. Minor and
  // diminished ones may also lead up to the next note, as A♯dim does.
  sharpest = if has_minor_third(@suffix) { sharp_sixth } else { sharp_fourth }
  root = transpose_note(@root, from, to, sharpest: sharpest)
  typed_bass = @bass else return Chord { root, suffix: @suffix }
  bass = spelled_from(root, transpose_note(typed_bass, from, to), @is_diminished())
  Chord { root, suffix: @suffix, bass }
}

// It may be spelled otherwise than if it had gone straight there.
pub fn Chord.transposed_by_way_of(self, from: SongKey, between: SongKey, to: SongKey) -> Chord {
  require from.is_minor == between.is_minor and between.is_minor == to.is_minor
  claim @rises_to(result, from.semitones_to(to))
  claim to.agrees_with(result.root)

  halfway = @transposed(from, between)
  moved = halfway.transposed(between, to)
  proof rises_add_up(self, halfway, moved, from.semitones_to(between), between.semitones_to(to))
  moved
}

// These are counted along the line of fifths from a chord's root.
const diminished_seventh = -9
const sharp_fifth = 8

// A bass note is named for its interval from the root, whatever the key. So it's A/C♯ even where
// the key has a D♭.
fn spelled_from(root: Note, bass: Note, is_diminished: Bool) -> Note {
  claim result.pitch() == bass.pitch()
  claim is_named_from(root, result, is_diminished)

  distance = bass.fifths() - root.fifths()
  if is_diminished and distance == diminished_seventh { return bass }
  Note.at(root.fifths() + respell_within(distance, flat_fifth, sharp_fifth))
}
