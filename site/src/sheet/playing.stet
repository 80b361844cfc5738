// A song as it's played, with the key of each line, before any choice of key or capo.
import ../music/keys { SongKey }
import ../music/note { Pitch, pitch_of }
import ../music/passage { Passage, PlayedChord }
import ../music/quality { Quality, quality_of }
import ./heading { Heading }
import ./song { Line, Section, Song, chords_in }

// Above a line that's marked, the sheet says that the key changes.
pub data PlayedLine { line: Line, passage: Passage, is_marked: Bool = false }

pub data PlayedSection { heading: Heading, is_repeat: Bool, lines: List<PlayedLine> }

// The mark of a section's first line goes above its heading.
pub fn PlayedSection.first_mark(self) -> Passage? {
  first = try @lines.first()
  if first.is_marked { first.passage } else { none }
}

pub fn play(song: Song) -> List<PlayedSection> {
  opening = song.written_key()
  var lines = song.sections.flat_map(section => play_lines(section, song, opening))
  mark_changes(edit lines, opening)
  var sections = List<PlayedSection>()
  var start = 0
  for section in song.sections {
    end = start + section.lines.size
    Section { heading, is_repeat, .. } = section
    sections.push(PlayedSection { heading, is_repeat, lines: lines[start..end] })
    start = end
  }

  sections
}

// A new key is only marked once a chord is played in it, but the mark goes where it began.
fn mark_changes(edit lines: List<PlayedLine>, opening: SongKey) {
  var named = opening
  var start = 0
  for at in 0..lines.size {
    played_key = lines[at].passage.played_key()
    if not played_key.sounds_like(lines[start].passage.played_key()) { start = at }
    if lines[at].line.has_chord() and not played_key.sounds_like(named) {
      lines[start].is_marked = true
      named = played_key
    }
  }
}

fn written_at(line: Size, song: Song, opening: SongKey) -> SongKey {
  song.changed_key_at(line) else opening
}

fn play_lines(section: Section, song: Song, opening: SongKey) -> List<PlayedLine> {
  lift = lift_of(section, song, opening)
  key_lines = key_lines_of(section)
  List.filled_by(section.lines.size, at => PlayedLine {
    line: section.lines[at],
    passage: Passage { written: written_at(key_lines[at], song, opening), lift },
  })
}

// A repeat moves from the key of its first chord to the one that's in force at its heading.
fn lift_of(section: Section, song: Song, opening: SongKey) -> Pitch {
  if not section.is_repeat { return 0 }
  first = section.lines.first_where(line => line.has_chord()) else return 0
  from = written_at(first.number(), song, opening)
  to = written_at(section.heading_line, song, opening)
  if from.is_minor == to.is_minor { from.semitones_to(to) } else { 0 }
}

// For each of a section's lines, the line of the text whose key it takes. A change that's above all
// of its words and chords counts from its top, and a repeat only has those between its chords.
fn key_lines_of(section: Section) -> List<Size> {
  lines = section.lines
  if not section.is_repeat {
    start = lines.find_where(line => line.has_music()) else 0
    return List.filled_by(lines.size, at => lines[max(at, start)].number())
  }

  first =
    lines.find_where(line => line.has_chord()) else return lines.map(_ => section.heading_line)
  last = lines.find_last_where(line => line.has_chord()) else panic("there was a first")
  List.filled_by(lines.size, at => lines[at.clamp(first, last)].number())
}

fn PlayedLine.chords(self) -> List<PlayedChord> {
  claim result == chords_in(@line).map(typed => PlayedChord { typed, passage: @passage })

  :lyric(runs, _) = @line else return []
  runs.filter_map(run => run.chord()).map(typed => PlayedChord { typed, passage: @passage })
}

pub fn played_chords(sections: [PlayedSection]) -> List<PlayedChord> {
  sections.flat_map(section => section.lines.flat_map(line => line.chords()))
}

// Two names for one chord count as one, as do A♯ and B♭, or Am and Amin.
spec fn are_alike(first: PlayedChord, second: PlayedChord) -> Bool {
  (a, b) = (first.typed, second.typed)
  pitch_of(a.root.pitch() + first.passage.lift) == pitch_of(b.root.pitch() + second.passage.lift)
    and pitch_of(a.lowest().pitch() + first.passage.lift)
      == pitch_of(b.lowest().pitch() + second.passage.lift)
    and (a.suffix == b.suffix
      or (quality_of(a.suffix) is some(kind) and quality_of(b.suffix) == kind))
}

pub fn distinct_chords(sections: [PlayedSection]) -> List<PlayedChord> {
  claim every chord in result { played_chords(sections).has(chord) }
  claim every chord in played_chords(sections) {
    any kept in result { are_alike(kept, chord) }
  }

  claim every j in 0..result.size {
    every i in 0..j { not are_alike(result[i], result[j]) }
  }

  chords = played_chords(sections)
  var distinct = Map<Identity, PlayedChord>()
  for at, chord in chords {
    invariant every known, kept in distinct { known == identity_of(kept) and chords.has(kept) }
    invariant every i in 0..at { distinct.has(identity_of(chords[i])) }

    identity = identity_of(chord)
    if not distinct.has(identity) { distinct[identity] = chord }
  }

  distinct.values()
}

// The suffix is only kept if its quality isn't known.
data Identity { root: Pitch, bass: Pitch, quality: Quality?, suffix: Text }

fn identity_of(chord: PlayedChord) -> Identity {
  (typed, lift) = (chord.typed, chord.passage.lift)
  quality = quality_of(typed.suffix)
  Identity {
    root: pitch_of(typed.root.pitch() + lift),
    bass: pitch_of(typed.lowest().pitch() + lift),
    quality,
    suffix: if quality is none { typed.suffix } else { "" },
  }
}
