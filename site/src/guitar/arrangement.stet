// How a song is played: the key that it's typed in, the key that it should sound in, and the capo.
import ../music/chord { Chord }
import ../music/keys { SongKey }
import ../music/note { steps_add_up }
import ./shape { CapoFret, Shape, capo_raises, plays, sound_of }
import ./shape_list { find_shape }

pub data Arrangement { written: SongKey, chosen: SongKey, capo: CapoFret = 0 }
  where written.is_minor == chosen.is_minor

// The key that the guitarist's hand is in. The capo raises it to the chosen one.
pub fn Arrangement.shape_key(self) -> SongKey {
  claim result.semitones_to(@chosen) == @capo

  @chosen.moved(-@capo)
}

// The chord that the band hears.
pub fn Arrangement.heard(self, typed: Chord) -> Chord {
  claim typed.rises_to(result, @written.semitones_to(@chosen))

  typed.transposed(@written, @chosen)
}

// The chord whose shape the guitarist holds, which is the one that the sheet shows.
pub fn Arrangement.held(self, typed: Chord) -> Chord {
  claim result.rises_to(@heard(typed), @capo)
  claim @shape_key().agrees_with(result.root)

  held = typed.transposed(@written, @shape_key())
  proof steps_add_up(@written.tonic(), @shape_key().tonic(), @chosen.tonic())
  proof steps_add_up(typed.root, held.root, @heard(typed).root)
  proof steps_add_up(typed.lowest(), held.lowest(), @heard(typed).lowest())
  held
}

pub type Fingering = whole(Shape) | without_bass(Shape) | unknown

pub fn Fingering.is_easy(self) -> Bool {
  // An easy shape is the whole chord, with an open string and no barre.
  claim if result {
    self is :whole(shape) and shape.frets.has(0) and every high in 0..6 {
      every low in 0..high {
        shape.fingers[low] == 0 or shape.fingers[low] != shape.fingers[high]
      }
    }
  }

  self is :whole(shape) and shape.is_easy
}

spec fn sounds_as(shape: Shape, capo: CapoFret, chord: Chord) -> Bool {
  sound_of(chord) is some(sound) and plays(shape.frets, capo, sound)
}

spec fn listed_shape(chord: Chord) -> Shape? { find_shape(try sound_of(chord)) }

pub fn Arrangement.fingering(self, typed: Chord) -> Fingering {
  claim match result {
    :whole(shape) => sounds_as(shape, @capo, @heard(typed))
    :without_bass(shape) => sounds_as(shape, @capo, @heard(typed).without_bass())
    :unknown => listed_shape(@held(typed).without_bass()) is none
  }

  // If the list has a shape for the chord that the sheet names, then that's the one.
  claim listed_shape(@held(typed)) == if result is :whole(shape) { some(shape) } else { none }

  heard = @heard(typed)
  if shape_under_capo(heard, @capo) is some(shape) { return :whole(shape) }
  if shape_under_capo(heard.without_bass(), @capo) is some(shape) { return :without_bass(shape) }
  :unknown
}

fn shape_under_capo(heard: Chord, capo: CapoFret) -> Shape? {
  claim if result is some(shape) { sounds_as(shape, capo, heard) }

  wanted = try sound_of(heard)
  open = wanted.moved(-capo)
  shape = try find_shape(open)
  proof capo_raises(shape.frets, open, capo, wanted)
  shape
}
