import ./chord { Chord }
import ./keys { SongKey }
import ./passage { Passage, PlayedChord }

pub fn key_named(name: Str) -> SongKey { SongKey.parse(name) else panic("not a key") }

pub fn chord_named(name: Str) -> Chord { Chord.parse(name) else panic("not a chord") }

pub fn chords_named(names: Str) -> List<Chord> {
  names.words().list().map(name => chord_named(name))
}

pub fn played_in(written: SongKey, names: Str) -> List<PlayedChord> {
  chords_named(names).map(typed => PlayedChord { typed, passage: Passage { written } })
}
