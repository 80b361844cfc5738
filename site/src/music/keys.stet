// Keys, and how a note is named when it moves from one to another.
import ./note {
  Accidental, Fifths, Letter, Note, Pitch, pitch_of, read_note, respell_within, to_ascii,
}

// How many sharps a key has. Flats count as negative.
pub type Signature = Int where -7 <= it <= 7

pub data SongKey { signature: Signature = 0, is_minor: Bool = false }

// A degree is a note's place on the line of fifths, counted from its key's signature. The scale has
// the degrees from -1 to 5, and these are the farthest that aren't other names for its notes.
pub const flat_fifth = -6
pub const sharp_sixth = 10

pub fn SongKey.tonic(self) -> Note {
  Note.at(@signature + if @is_minor { 3 } else { 0 })
}

// The short name, such as "F♯m".
pub fn SongKey.name(self) -> Text {
  @tonic().name() + if @is_minor { "m" } else { "" }
}

pub fn SongKey.full_name(self) -> Text {
  @tonic().name() + if @is_minor { " minor" } else { " major" }
}

pub fn SongKey.semitones_to(self, other: SongKey) -> Pitch {
  claim if @is_minor == other.is_minor { result == pitch_of(7 * (other.signature - @signature)) }

  @tonic().semitones_to(other.tonic())
}

// F♯ major sounds like G♭ major, but not like F♯ minor.
pub fn SongKey.sounds_like(self, other: SongKey) -> Bool {
  @is_minor == other.is_minor and @semitones_to(other) == 0
}

// The new key has its usual name, unless it hasn't moved.
pub fn SongKey.moved(self, semitones: Int) -> SongKey {
  claim @semitones_to(result) == pitch_of(semitones) and result.is_minor == @is_minor

  if semitones == 0 { return self }
  usual_key(@signature + pitch_of(7 * pitch_of(semitones)), @is_minor)
}

// Of two names for a key, this takes the one with fewer accidentals. At six each, it takes the more
// usual ones, which are F♯ major and E♭ minor.
fn usual_key(fifths: Fifths, is_minor: Bool) -> SongKey {
  flattest = if is_minor { -6 } else { -5 }
  SongKey { signature: respell_within(fifths, flattest, flattest + 11), is_minor }
}

// What this key is called in a song that opened in another.
pub fn SongKey.named_after(self, opening: SongKey) -> SongKey {
  claim result.sounds_like(self)
  claim if every pitch: Pitch { @has_pitch(pitch) == opening.has_pitch(pitch) } {
    result.signature == opening.signature
  } else {
    result.signature.abs() <= 6 and result.signature != if @is_minor { 6 } else { -6 }
  }

  has_same_scale = pitch_of(@signature) == pitch_of(opening.signature)
  if has_same_scale { return SongKey { ..self, signature: opening.signature } }
  usual_key(@signature, @is_minor)
}

// Reads a name such as "Bb", "F#m" or "E minor". A key that has no signature, such as D♯ major, is
// read as the one that sounds the same.
pub fn SongKey.parse(text: Str) -> SongKey? {
  typed = to_ascii(text.trim())
  (tonic, mode) = try read_note(typed)
  is_minor = match mode.trim() {
    "" | "M" | "maj" | "major" | "Major" => false
    "m" | "min" | "minor" | "Minor" => true
    else => return none
  }

  fifths = tonic.fifths() - if is_minor { 3 } else { 0 }
  SongKey { signature: respell_within(fifths, -7, 7), is_minor }
}

// What a key's signature does to a letter, as it's taught: sharps are added in the order
// F C G D A E B, and flats in the opposite order.
table sharps_needed(letter: Letter) -> Int {
  :f => 1
  :c => 2
  :g => 3
  :d => 4
  :a => 5
  :e => 6
  :b => 7
}

spec fn scale_note(song_key: SongKey, letter: Letter) -> Note {
  if song_key.signature >= sharps_needed(letter) { return Note { letter, accidental: :sharp } }
  if -song_key.signature >= 8 - sharps_needed(letter) { return Note { letter, accidental: :flat } }
  Note { letter }
}

pub fn SongKey.has_pitch(self, pitch: Pitch) -> Bool {
  claim result == any letter: Letter { scale_note(self, letter).pitch() == pitch }

  // A minor key has the pitches of the major one with its signature.
  pitch_of(pitch - 7 * @signature) is 0 | 2 | 4 | 5 | 7 | 9 | 11
}

// If the key's scale has this note's pitch, then the note has the scale's name for it.
pub spec fn SongKey.agrees_with(self, spelled: Note) -> Bool {
  opaque
  every letter: Letter {
    if scale_note(self, letter).pitch() == spelled.pitch() { scale_note(self, letter) == spelled }
  }
}

fn SongKey.note_at(self, degree: Fifths) -> Note {
  require flat_fifth <= degree <= sharp_sixth
  claim result.pitch() == pitch_of(7 * (@signature + degree))
  claim @agrees_with(result)

  Note.at(@signature + degree)
}

// Gives a note the same degree in the new key that it had in the old. A degree that's above
// `sharpest` is taken to be a flat one that was misspelled, as A♯ often is for B♭.
pub fn transpose_note(
  typed: Note,
  from: SongKey,
  to: SongKey,
  sharpest: Fifths = sharp_sixth,
) -> Note {
  require from.is_minor == to.is_minor and 5 <= sharpest <= sharp_sixth
  claim typed.semitones_to(result) == from.semitones_to(to)
  claim to.agrees_with(result)

  degree = respell_within(typed.fifths() - from.signature, flat_fifth, sharpest)
  proof same_degree_same_step(typed.fifths(), from.signature, to.signature, degree)
  to.note_at(degree)
}

proof fn same_degree_same_step(typed: Fifths, from: Signature, to: Signature, degree: Fifths) {
  require pitch_of(degree) == pitch_of(typed - from)
  claim pitch_of(pitch_of(7 * (to + degree)) - pitch_of(7 * typed)) == pitch_of(7 * (to - from))

  spec turns = (typed - from - degree) / 12
  prove typed == from + degree + 12 * turns
  prove pitch_of(7 * typed) == pitch_of(7 * (from + degree))
}
