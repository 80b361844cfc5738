// What a guitar in standard tuning sounds when a shape is held on it.
import ../music/chord { Chord }
import ../music/note { Pitch, pitch_of }
import ../music/quality { Kind, kind_named }

pub const highest_capo = 7
pub type CapoFret = Int where 0 <= it <= highest_capo

pub fn describe_capo(fret: CapoFret) -> Text {
  if fret == 0 { "no capo" } else { "capo {fret}" }
}

pub const highest_fret = 24

// Frets are counted from the nut, or from the capo if there is one.
pub type Fret = Int where 0 <= it <= highest_fret

// One for each string, beginning with the thickest. It's none for a string that isn't played.
pub type Frets = [Fret?; 6]
pub type StringIndex = Int where 0 <= it < 6

// E A D G B E, as MIDI's note numbers.
const tuning = [40, 45, 50, 55, 59, 64]

pub fn note_on(string: StringIndex, fret: Fret, capo: CapoFret) -> Int {
  tuning[string] + fret + capo
}

// A chord as it's heard, which has no spelling. Two names for one chord have the same sound.
pub data Sound { root: Pitch, kind: Kind, bass: Pitch }

pub fn sound_of(chord: Chord) -> Sound {
  Sound { root: chord.root.pitch(), kind: kind_named(chord.suffix), bass: chord.lowest().pitch() }
}

pub fn Sound.moved(self, semitones: Int) -> Sound {
  require -12 < semitones < 12

  Sound { ..self, root: pitch_of(@root + semitones), bass: pitch_of(@bass + semitones) }
}

// How many semitones above `root` each string sounds.
pub fn tones(frets: Frets, capo: CapoFret, root: Pitch) -> [Pitch?; 6] {
  var found: [Pitch?; 6] = [none; 6]
  for string in 0..6 {
    if frets[string] is some(fret) { found[string] = pitch_of(note_on(string, fret, capo) - root) }
  }

  found
}

// The bass is one of a chord's notes, even the D of C/D.
pub fn Sound.allows(self, tone: Pitch) -> Bool {
  @kind.allows(tone) or tone == pitch_of(@bass - @root)
}

fn has_notes_of(heard: [Pitch?; 6], sound: Sound) -> Bool {
  is_complete = sound.kind.needed_tones().all(tone => heard.has(tone))
  is_pure = heard.all(tone => tone is not some(step) or sound.allows(step))
  is_complete and is_pure
}

fn lowest_note(frets: Frets) -> Int? {
  var notes = List<Int>()
  for string in 0..6 {
    if frets[string] is some(fret) { notes.push(note_on(string, fret, 0)) }
  }

  notes.min()
}

// The strings give every note that the chord needs, and no other, with its bass at the bottom.
pub fn plays_with_bass_lowest(frets: Frets, capo: CapoFret, sound: Sound) -> Bool {
  lowest = lowest_note(frets) else return false
  pitch_of(lowest + capo) == sound.bass and has_notes_of(tones(frets, capo, sound.root), sound)
}

// This is looser: if the bass is just the root, any of the chord's notes may be lowest.
pub fn plays_or_inverts(frets: Frets, capo: CapoFret, sound: Sound) -> Bool {
  if sound.bass != sound.root { return plays_with_bass_lowest(frets, capo, sound) }
  has_notes_of(tones(frets, capo, sound.root), sound)
}

// The index finger is 1, and 0 is for a string that isn't held, or whose finger wasn't given.
pub type Finger = Int where 0 <= it <= 4

pub data Shape { sound: Sound, frets: Frets, fingers: [Finger; 6], is_easy: Bool }
  where not is_easy or is_open_chord(frets, fingers)

pub fn is_held(fret: Fret?) -> Bool { fret is some(number) and number > 0 }

// Some string rings open, at most four are held, and no finger holds two.
pub fn is_open_chord(frets: Frets, fingers: [Finger; 6]) -> Bool {
  frets.has(0)
    and frets.count(is_held) <= 4
    and fingers.all(finger => finger == 0 or fingers.count(other => other == finger) == 1)
}

// A capo raises whatever chord a shape plays by a semitone for each fret.
pub proof fn capo_raises(frets: Frets, open: Sound, capo: CapoFret, raised: Sound) {
  require raised.kind == open.kind
  require raised.root == pitch_of(open.root + capo) and raised.bass == pitch_of(open.bass + capo)
  claim if plays_with_bass_lowest(frets, 0, open) { plays_with_bass_lowest(frets, capo, raised) }
  claim if plays_or_inverts(frets, 0, open) { plays_or_inverts(frets, capo, raised) }

  // The strings and the root rise together, so each string keeps its place in the chord.
  prove tones(frets, capo, raised.root) == tones(frets, 0, open.root)
}
