// A song that changes key is played in passages, each of which has one key.
import ./chord { Chord }
import ./keys { SongKey }
import ./note { Pitch }

// Its chords were typed in the written key. Only a repeat has a lift, which is how many semitones
// higher than that it's played.
pub data Passage { written: SongKey, lift: Pitch = 0 }

// A chord of the sheet, before any choice of key or capo.
pub data PlayedChord { typed: Chord, passage: Passage }

pub fn Passage.played_key(self) -> SongKey { @written.moved(@lift) }
