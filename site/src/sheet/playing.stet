// A song as it's played, with the key of each line, before any choice of key or capo.
import ../guitar/shape { Sound, sound_of }
import ../music/keys { SongKey }
import ../music/note { Pitch, pitch_of }
import ../music/passage { Passage, PlayedChord }
import ../music/quality { quality_of }
import ./heading { Heading }
import ./song { Line, Section, Song, chords_in }

// Above a line that's marked, the sheet says that the key changes.
pub data PlayedLine { line: Line, passage: Passage, is_marked: Bool = false }

pub data PlayedSection { heading: Heading, is_repeat: Bool, lines: List<PlayedLine> }

// The mark of a section's first line goes above its heading.
pub fn PlayedSection.first_mark(self) -> Passage? {
  first = try @lines.first()
  if first.is_marked { first.passage } else { none }
}

// The key that the sheet has last named, in a mark or else in its header.
spec fn last_named(lines: [PlayedLine], opening: SongKey) -> SongKey {
  last = lines.last() else return opening
  if last.is_marked {
    last.passage.played_key()
  } else {
    last_named(lines[..lines.size - 1], opening)
  }
}

// Each chord is in the key that was last named, and each mark names another key than that.
spec fn is_well_marked(lines: [PlayedLine], opening: SongKey) -> Bool {
  last = lines.last() else return true
  above = lines[..lines.size - 1]
  is_new_key = not last.passage.played_key().sounds_like(last_named(above, opening))
  is_well_marked(above, opening)
    and if last.is_marked { is_new_key } else { not (is_new_key and last.line.has_chord()) }
}

spec fn unmarked(lines: [PlayedLine]) -> [PlayedLine] {
  lines.map(line => PlayedLine { ..line, is_marked: false })
}

pub fn play(song: Song) -> List<PlayedSection> {
  claim is_well_marked(result.flat_map(section => section.lines), song.written_key())

  // Apart from its marks, each section has just its own lines, in their passages.
  claim unmarked(result.flat_map(section => section.lines))
    == song.sections.flat_map(section => play_lines(section, song, song.written_key()))
  claim result.size == song.sections.size and every i, section in song.sections {
    result[i].lines.size == section.lines.size
      and result[i].heading == section.heading
      and result[i].is_repeat == section.is_repeat
  }

  opening = song.written_key()
  lines = with_marks(song.sections.flat_map(section => play_lines(section, song, opening)), opening)
  var sections = List<PlayedSection>()
  var start = 0
  for at, section in song.sections {
    invariant start == song.sections[..at].flat_map(done => play_lines(done, song, opening)).size
    invariant sections.flat_map(done => done.lines) == lines[..start]

    end = start + section.lines.size
    Section { heading, is_repeat, .. } = section
    sections.push(PlayedSection { heading, is_repeat, lines: lines[start..end] })
    start = end
  }

  sections
}

// A new key is only marked if a chord is played in it, but the mark goes where it begins.
fn with_marks(lines: [PlayedLine], opening: SongKey) -> List<PlayedLine> {
  claim is_well_marked(result, opening) and unmarked(result) == unmarked(lines)

  var marked = List<PlayedLine>()
  var named = opening, previous = opening
  for at, line in lines {
    invariant is_well_marked(marked, opening) and named == last_named(marked, opening)

    played_key = line.passage.played_key()
    is_due = line.line.has_chord()
      or (not played_key.sounds_like(previous) and has_chord_in(played_key, lines[at..]))
    is_marked = is_due and not played_key.sounds_like(named)
    marked.push(PlayedLine { ..line, is_marked })
    if is_marked { named = played_key }
    previous = played_key
  }

  marked
}

// Whether a chord comes before the lines leave this key.
fn has_chord_in(song_key: SongKey, lines: [PlayedLine]) -> Bool {
  for line in lines {
    if not line.passage.played_key().sounds_like(song_key) { return false }
    if line.line.has_chord() { return true }
  }

  false
}

fn written_at(line: Size, song: Song, opening: SongKey) -> SongKey {
  song.changed_key_at(line) else opening
}

fn play_lines(section: Section, song: Song, opening: SongKey) -> List<PlayedLine> {
  claim result.size == section.lines.size
    and every i, line in section.lines { result[i].line == line and not result[i].is_marked }

  // A chord is read in the key that it was typed in, and a section moves as a whole.
  claim every played in result {
    played.passage.lift == lift_of(section, song, opening)
      and if played.line.has_chord() {
        played.passage.written == written_at(played.line.number(), song, opening)
      }
  }

  lift = lift_of(section, song, opening)
  key_lines = key_lines_of(section)
  List.filled_by(section.lines.size, at => PlayedLine {
    line: section.lines[at],
    passage: Passage { written: written_at(key_lines[at], song, opening), lift },
  })
}

// A repeat moves from the key of its first chord to the one that's in force at its heading.
fn lift_of(section: Section, song: Song, opening: SongKey) -> Pitch {
  claim if not section.is_repeat { result == 0 }
  claim if section.is_repeat
      and section.lines.first_where(line => line.has_chord()) is some(first) {
    own_key = written_at(first.number(), song, opening)
    in_force = written_at(section.heading_line, song, opening)
    if own_key.is_minor == in_force.is_minor {
      own_key.moved(result).sounds_like(in_force)
    } else {
      result == 0
    }
  }

  if not section.is_repeat { return 0 }
  first = section.lines.first_where(line => line.has_chord()) else return 0
  from = written_at(first.number(), song, opening)
  to = written_at(section.heading_line, song, opening)
  if from.is_minor == to.is_minor { from.semitones_to(to) } else { 0 }
}

// For each of a section's lines, the line of the text whose key it takes. A change that's above all
// of its words and chords counts from its top, and a repeat only has those between its chords.
fn key_lines_of(section: Section) -> List<Size> {
  lines = section.lines
  if not section.is_repeat {
    start = lines.find_where(line => line.has_music()) else 0
    return List.filled_by(lines.size, at => lines[max(at, start)].number())
  }

  first =
    lines.find_where(line => line.has_chord()) else return lines.map(_ => section.heading_line)
  last = lines.find_last_where(line => line.has_chord()) else panic("there was a first")
  List.filled_by(lines.size, at => lines[at.clamp(first, last)].number())
}

fn PlayedLine.chords(self) -> List<PlayedChord> {
  claim result == chords_in(@line).map(typed => PlayedChord { typed, passage: @passage })

  :lyric(runs, _) = @line else return []
  runs.filter_map(run => run.chord()).map(typed => PlayedChord { typed, passage: @passage })
}

pub fn played_chords(sections: [PlayedSection]) -> List<PlayedChord> {
  sections.flat_map(section => section.lines.flat_map(line => line.chords()))
}

// Two names for one chord count as one, as do A♯ and B♭, or Am and Amin.
spec fn are_alike(first: PlayedChord, second: PlayedChord) -> Bool {
  (a, b) = (first.typed, second.typed)
  pitch_of(a.root.pitch() + first.passage.lift) == pitch_of(b.root.pitch() + second.passage.lift)
    and pitch_of(a.lowest().pitch() + first.passage.lift)
      == pitch_of(b.lowest().pitch() + second.passage.lift)
    and (a.suffix == b.suffix
      or (quality_of(a.suffix) is some(kind) and quality_of(b.suffix) == kind))
}

pub fn distinct_chords(sections: [PlayedSection]) -> List<PlayedChord> {
  // Each is the first of the sheet's chords that are like it.
  claim every kept in result {
    any at, chord in played_chords(sections) {
      chord == kept and every i in 0..at { not are_alike(played_chords(sections)[i], kept) }
    }
  }

  claim every chord in played_chords(sections) {
    any kept in result { are_alike(kept, chord) }
  }

  claim every j in 0..result.size {
    every i in 0..j { not are_alike(result[i], result[j]) }
  }

  chords = played_chords(sections)
  var distinct = Map<Sound, PlayedChord>()
  for at, chord in chords {
    invariant every known, kept in distinct {
      known == identity_of(kept) and any first in 0..at {
        chords[first] == kept and every i in 0..first { identity_of(chords[i]) != known }
      }
    }

    invariant every i in 0..at { distinct.has(identity_of(chords[i])) }

    identity = identity_of(chord)
    if not distinct.has(identity) { distinct[identity] = chord }
  }

  distinct.values()
}

fn identity_of(chord: PlayedChord) -> Sound { sound_of(chord.typed).moved(chord.passage.lift) }
