// The song that's open, and all that follows from its text.
import ./guitar/shape { CapoFret }
import ./music/keys { Signature, SongKey }
import ./sheet/arranging
import ./sheet/reader { read_song }

const sample: Str = embed "songs/auld-lang-syne.cho"

pub var text: Text = sample
var signature: Signature? = none
var capo: CapoFret? = none

pub live song = read_song(@text)
pub live chords = @song.distinct_chords()
pub live original_key = arranging.original_key(@song)
pub live arrangement = arranging.arrange(@song, @signature, @capo)
pub live chosen_key = @arrangement.chosen

pub fn set_text(typed: Str) { @text = typed }

// Choosing the original key isn't remembered, so that the key goes on following the text.
pub fn choose_key(choice: SongKey) {
  @signature = if choice == @original_key { none } else { choice.signature }
}

pub fn choose_capo(fret: CapoFret) {
  @capo = if fret == @song.given_capo { none } else { fret }
}

pub fn step_key(semitones: Int) {
  next = @chosen_key.moved(semitones)
  choose_key(if next.semitones_to(@original_key) == 0 { @original_key } else { next })
}
