// How a song is played: the key that it opens in as it's typed, the key that it should open in, and
// the capo.
import ../music/chord { Chord, rises_add_up }
import ../music/keys { SongKey }
import ../music/note { pitch_of, steps_add_up }
import ../music/passage { Passage, PlayedChord }
import ./definition { OwnShapes }
import ./shape {
  CapoFret, Shape, Sound, capo_raises, is_held, plays_or_inverts, plays_with_bass_lowest, sound_of,
}
import ./shape_list { find_shape }

pub data Arrangement { written: SongKey, chosen: SongKey, capo: CapoFret = 0 }
  where written.is_minor == chosen.is_minor

// The key that the guitarist's hand is in. The capo raises it to the chosen one.
pub fn Arrangement.shape_key(self) -> SongKey {
  claim result.semitones_to(@chosen) == @capo

  @chosen.moved(-@capo)
}

// Every passage moves as far as the opening key does.
pub fn Arrangement.key_in(self, passage: Passage) -> SongKey {
  claim passage.written.semitones_to(result)
    == pitch_of(passage.lift + @written.semitones_to(@chosen))
  claim result.is_minor == passage.written.is_minor
  claim if passage == Passage { written: @written } { result == @chosen }

  passage.written.moved(passage.lift + @written.semitones_to(@chosen)).named_after(@chosen)
}

pub fn Arrangement.shape_key_in(self, passage: Passage) -> SongKey {
  claim result.semitones_to(@key_in(passage)) == @capo
  claim result.is_minor == passage.written.is_minor
  claim if passage == Passage { written: @written } { result == @shape_key() }

  @key_in(passage).moved(-@capo).named_after(@shape_key())
}

// The chord that the band hears.
pub fn Arrangement.heard(self, chord: PlayedChord) -> Chord {
  claim chord.typed.rises_to(result, pitch_of(chord.passage.lift + @written.semitones_to(@chosen)))
  claim @key_in(chord.passage).agrees_with(result.root)

  chord.typed.transposed(chord.passage.written, @key_in(chord.passage))
}

// The chord whose shape the guitarist holds, which is the one that the sheet shows.
pub fn Arrangement.held(self, chord: PlayedChord) -> Chord {
  claim result.rises_to(@heard(chord), @capo)
  claim @shape_key_in(chord.passage).agrees_with(result.root)

  // The whole sheet moves by one distance, and a repeat by its lift as well.
  claim chord.typed.rises_to(
    result,
    pitch_of(@written.semitones_to(@chosen) - @capo + chord.passage.lift),
  )

  PlayedChord { typed, passage } = chord
  shape_key = @shape_key_in(passage)
  held = if passage.lift == 0 {
    typed.transposed(passage.written, shape_key)
  } else {
    // A repeat is spelled from its original as that's shown, which is all that a rewritten text
    // has.
    typed.transposed_by_way_of(
      passage.written,
      @shape_key_in(Passage { written: passage.written }),
      shape_key,
    )
  }

  spec rise = passage.written.semitones_to(shape_key)
  proof steps_add_up(passage.written.tonic(), shape_key.tonic(), @key_in(passage).tonic())
  prove pitch_of(rise + @capo) == pitch_of(passage.lift + @written.semitones_to(@chosen))
  proof rises_add_up(typed, held, @heard(chord), rise, @capo)
  held
}

pub type Fingering = whole(Shape) | without_bass(Shape) | unknown

pub fn Fingering.is_easy(self) -> Bool {
  // An easy shape is the whole chord, with an open string, at most four held, and no barre.
  claim if result {
    self is :whole(shape)
      and shape.frets.has(0)
      and shape.frets.count(is_held) <= 4
      and every high in 0..6 {
        every low in 0..high {
          shape.fingers[low] == 0 or shape.fingers[low] != shape.fingers[high]
        }
      }
  }

  self is :whole(shape) and shape.is_easy
}

// Only the song's own shape may have another note lowest than its bass.
spec fn sounds_as(shape: Shape, capo: CapoFret, chord: Chord, own: OwnShapes) -> Bool {
  sound = sound_of(chord)
  plays_with_bass_lowest(shape.frets, capo, sound)
    or (own.get(sound.moved(-capo)) == shape and plays_or_inverts(shape.frets, capo, sound))
}

spec fn known_shape(sound: Sound, own: OwnShapes) -> Shape? {
  if own.get(sound) is some(shape) { shape } else { find_shape(sound) }
}

pub fn Arrangement.fingering(self, chord: PlayedChord, own: OwnShapes) -> Fingering {
  claim match result {
    :whole(shape) => sounds_as(shape, @capo, @heard(chord), own)
    :without_bass(shape) => sounds_as(shape, @capo, @heard(chord).without_bass(), own)
    :unknown => known_shape(sound_of(@held(chord).without_bass()), own) is none
  }

  // If the song or else the list has a shape for the chord that the sheet names, that's the one.
  claim known_shape(sound_of(@held(chord)), own)
    == if result is :whole(shape) { some(shape) } else { none }

  heard = @heard(chord)
  proof sounds_lower(@held(chord), heard, @capo)
  if shape_under_capo(heard, @capo, own) is some(shape) { return :whole(shape) }
  if shape_under_capo(heard.without_bass(), @capo, own) is some(shape) {
    return :without_bass(shape)
  }

  :unknown
}

proof fn sounds_lower(held: Chord, heard: Chord, capo: CapoFret) {
  require held.rises_to(heard, capo)
  claim sound_of(heard).moved(-capo) == sound_of(held)
  claim sound_of(heard.without_bass()).moved(-capo) == sound_of(held.without_bass())
}

fn shape_under_capo(heard: Chord, capo: CapoFret, own: OwnShapes) -> Shape? {
  claim result == known_shape(sound_of(heard).moved(-capo), own)
  claim if result is some(shape) { sounds_as(shape, capo, heard, own) }

  wanted = sound_of(heard)
  open = wanted.moved(-capo)
  shape = own.get(open) else try find_shape(open)
  proof capo_raises(shape.frets, open, capo, wanted)
  shape
}
