// A note has a name and a pitch. Two names can share a pitch, as F♯ and G♭ do.

// Semitones above C, in any octave.
pub type Pitch = Int where 0 <= it < 12

pub fn pitch_of(semitones: Int) -> Pitch {
  claim (semitones - result) % 12 == 0

  semitones.floor_mod(12)
}

// `fifths` is a place on the line of fifths, which runs … B♭ F C G D A E B F♯ …, with C at 0.
pub table Letter | symbol: Str | pitch: Pitch | fifths: Int {
  c              | "C"         | 0            | 0
  d              | "D"         | 2            | 2
  e              | "E"         | 4            | 4
  f              | "F"         | 5            | -1
  g              | "G"         | 7            | 1
  a              | "A"         | 9            | 3
  b              | "B"         | 11           | 5
}

pub table Accidental | symbol: Str | semitones: Int {
  flat               | "♭"         | -1
  natural            | ""          | 0
  sharp              | "♯"         | 1
}

pub data Note { letter: Letter, accidental: Accidental = :natural }

// A place on the line of fifths. The range has room for any note, moved between any two keys.
pub type Fifths = Int where -48 <= it <= 48

const letters_by_fifths: [Letter; 7] = [:f, :c, :g, :d, :a, :e, :b]
const f_flat = -8
const b_sharp = 12

pub fn Note.pitch(self) -> Pitch { pitch_of(@letter.pitch + @accidental.semitones) }

pub fn Note.fifths(self) -> Fifths {
  claim @pitch() == pitch_of(7 * result)

  @letter.fifths + 7 * @accidental.semitones
}

// How many semitones up it is to the next `other`.
pub fn Note.semitones_to(self, other: Note) -> Pitch { pitch_of(other.pitch() - @pitch()) }

pub proof fn steps_add_up(low: Note, middle: Note, high: Note) {
  spec both_steps = low.semitones_to(middle) + middle.semitones_to(high)
  claim both_steps == low.semitones_to(high) or both_steps == low.semitones_to(high) + 12
}

pub fn Note.name(self) -> Text { "{@letter.symbol}{@accidental.symbol}" }

// Twelve fifths come back to the same pitch under another name. This finds the nearest place with
// the same pitch that lies from `flattest` to `sharpest`.
pub fn respell_within(fifths: Fifths, flattest: Fifths, sharpest: Fifths) -> Fifths {
  require sharpest - flattest >= 11
  claim flattest <= result <= sharpest and pitch_of(result) == pitch_of(fifths)

  if fifths < flattest { return flattest + pitch_of(fifths - flattest) }
  if fifths > sharpest { return sharpest - pitch_of(sharpest - fifths) }
  fifths
}

// Chord sheets avoid double sharps and flats, so such a note gets its plainer name.
pub fn Note.at(fifths: Fifths) -> Note {
  claim result.pitch() == pitch_of(7 * fifths)
  claim if f_flat <= fifths <= b_sharp { result.fifths() == fifths }

  from_f = respell_within(fifths, f_flat, b_sharp) + 1
  accidental: Accidental = if from_f < 0 { :flat } else if from_f < 7 { :natural } else { :sharp }
  Note { letter: letters_by_fifths[from_f.floor_mod(7)], accidental }
}

// Writes sharps and flats as they're typed on a keyboard.
pub fn to_ascii(name: Str) -> Text { name.replace("♯", "#").replace("♭", "b") }

// Reads the note that ASCII text begins with, and returns it with the rest of the text.
pub fn read_note(text: Str) -> (Note, Str)? {
  letter = try Letter.all.first_where(letter => text.starts_with(letter.symbol))
  for (signs, semitones) in [("##", 2), ("bb", -2), ("#", 1), ("b", -1)] {
    rest = text[1..].strip_prefix(signs) else continue
    return (Note.at(letter.fifths + 7 * semitones), rest)
  }

  (Note { letter }, text[1..])
}
