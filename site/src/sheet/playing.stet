// A song as it's played, with the key of each line, before any choice of key or capo.
import ../music/note { Pitch, pitch_of }
import ../music/passage { Passage, PlayedChord }
import ../music/quality { Quality, quality_of }
import ./heading { Heading }
import ./song { Line, Song, chords_in }

pub data PlayedLine { line: Line, passage: Passage }

pub data PlayedSection { heading: Heading, is_repeat: Bool, lines: List<PlayedLine> }

pub fn play(song: Song) -> List<PlayedSection> {
  opening = song.written_key()
  song.sections.map(section => PlayedSection {
    heading: section.heading,
    is_repeat: section.is_repeat,
    lines: section.lines.map(line => PlayedLine {
      line,
      passage: Passage { written: song.changed_key_at(line.number()) else opening },
    }),
  })
}

fn PlayedLine.chords(self) -> List<PlayedChord> {
  claim result == chords_in(@line).map(typed => PlayedChord { typed, passage: @passage })

  :lyric(runs, _) = @line else return []
  runs.filter_map(run => run.chord()).map(typed => PlayedChord { typed, passage: @passage })
}

pub fn played_chords(sections: [PlayedSection]) -> List<PlayedChord> {
  sections.flat_map(section => section.lines.flat_map(line => line.chords()))
}

// Two names for one chord count as one, as do A♯ and B♭, or Am and Amin.
spec fn are_alike(first: PlayedChord, second: PlayedChord) -> Bool {
  (a, b) = (first.typed, second.typed)
  pitch_of(a.root.pitch() + first.passage.lift) == pitch_of(b.root.pitch() + second.passage.lift)
    and pitch_of(a.lowest().pitch() + first.passage.lift)
      == pitch_of(b.lowest().pitch() + second.passage.lift)
    and (a.suffix == b.suffix
      or (quality_of(a.suffix) is some(kind) and quality_of(b.suffix) == kind))
}

pub fn distinct_chords(sections: [PlayedSection]) -> List<PlayedChord> {
  claim every chord in result { played_chords(sections).has(chord) }
  claim every chord in played_chords(sections) {
    any kept in result { are_alike(kept, chord) }
  }

  claim every j in 0..result.size {
    every i in 0..j { not are_alike(result[i], result[j]) }
  }

  chords = played_chords(sections)
  var distinct = Map<Identity, PlayedChord>()
  for at, chord in chords {
    invariant every known, kept in distinct { known == identity_of(kept) and chords.has(kept) }
    invariant every i in 0..at { distinct.has(identity_of(chords[i])) }

    identity = identity_of(chord)
    if not distinct.has(identity) { distinct[identity] = chord }
  }

  distinct.values()
}

// The suffix is only kept if its quality isn't known.
data Identity { root: Pitch, bass: Pitch, quality: Quality?, suffix: Text }

fn identity_of(chord: PlayedChord) -> Identity {
  (typed, lift) = (chord.typed, chord.passage.lift)
  quality = quality_of(typed.suffix)
  Identity {
    root: pitch_of(typed.root.pitch() + lift),
    bass: pitch_of(typed.lowest().pitch() + lift),
    quality,
    suffix: if quality is none { typed.suffix } else { "" },
  }
}
