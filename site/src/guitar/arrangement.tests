import ../music/helpers { chord_named, chords_named, key_named, played_in }
import ../music/note { Note }
import ../music/quality { Quality }
import ./diagram { describe_frets, fits_diagram }

const g_to_b_flat = Arrangement { written: key_named("G"), chosen: key_named("Bb"), capo: 1 }

test "with a capo, the shapes are lower than what's heard" {
  typed = played_in(key_named("G"), "G C D/F# Em")
  expect typed.map(chord => g_to_b_flat.heard(chord).name()) == ["B♭", "E♭", "F/A", "Gm"]
  expect typed.map(chord => g_to_b_flat.held(chord).name()) == ["A", "D", "E/G♯", "F♯m"]
  expect g_to_b_flat.fingering(typed[0], OwnShapes()) is :whole(shape)
    and shape.frets == [none, 0, 2, 2, 2, 0]
}

test "a later passage moves as far as the opening one, and is spelled for its own key" {
  c_to_e_flat = Arrangement { written: key_named("C"), chosen: key_named("Eb") }
  later = played_in(key_named("Db"), "Db Gb Ab Bbm")
  expect later.map(chord => c_to_e_flat.held(chord).name()) == ["E", "A", "B", "C♯m"]
}

test "a lifted passage is that much higher" {
  passage = Passage { written: key_named("G"), lift: 2 }
  chord = PlayedChord { typed: chord_named("D/F#"), passage }
  expect (g_to_b_flat.key_in(passage).name(), g_to_b_flat.heard(chord).name()) == ("C", "G/B")
  expect (g_to_b_flat.shape_key_in(passage).name(), g_to_b_flat.held(chord).name())
    == ("B", "F♯/A♯")
}

test "later shapes keep the signature of the opening shapes" {
  arrangement = Arrangement { written: key_named("C"), chosen: key_named("Ab"), capo: 2 }
  passage = Passage { written: key_named("Am") }
  expect (arrangement.key_in(passage).name(), arrangement.shape_key_in(passage).name())
    == ("Fm", "D♯m")
}

test "a chord that isn't in the list is never passed off as another" {
  [slash, altered] = played_in(key_named("G"), "G/A G7#9") else panic("not two chords")
  expect g_to_b_flat.fingering(slash, OwnShapes()) is :without_bass(_)
  expect not g_to_b_flat.fingering(slash, OwnShapes()).is_easy()
  expect g_to_b_flat.fingering(altered, OwnShapes()) is :unknown
}

test "a shape is the one that the sheet names" (arrangement: Arrangement, passage: Passage) {
  chord = PlayedChord { typed: chord_named(each("C", "F#m7", "Bb/D", "Ebdim7")), passage }
  expect arrangement.fingering(chord, OwnShapes()) is :whole(shape)
    and sound_of(arrangement.held(chord)) == shape.sound
}

// Each kind of chord on C, as a theory book spells it. These share nothing with Quality's table.
const spellings = [
  ("", "C E G"), ("m", "C Eb G"), ("5", "C G"), ("sus2", "C D G"), ("sus4", "C F G"),
  ("6", "C E G A"), ("m6", "C Eb G A"), ("7", "C E G Bb"), ("maj7", "C E G B"),
  ("m7", "C Eb G Bb"), ("7sus4", "C F G Bb"), ("add9", "C E G D"), ("9", "C E G Bb D"),
  ("aug", "C E G#"), ("dim", "C Eb Gb"), ("dim7", "C Eb Gb Bbb"), ("m7b5", "C Eb Gb Bb"),
]

expect spellings.size == Quality.all.size

// In semitones above the C that's below the guitar. The strings are a fourth apart, but for one
// third.
fn strummed(shape: Shape, capo: CapoFret) -> List<Int> {
  var notes = List<Int>(), open = 0
  for string, interval in [4, 5, 5, 5, 4, 5] {
    open += interval
    if shape.frets[string] is some(fret) { notes.push(open + capo + fret) }
  }

  notes
}

test "every kind of chord, on every root and under every capo, is drawn with its own notes" {
  (suffix, spelling) = each(spellings)
  tones = chords_named(spelling).map(tone => Int(tone.root.pitch()))
  notes = List.filled_by(12, fifths => Note.at(fifths))
  for capo in 0..=7 {
    arrangement = Arrangement { written: SongKey {}, chosen: SongKey {}, capo }
    for (root, bass) in notes.flat_map(root => notes.map(bass => (root, bass))) {
      chord = PlayedChord {
        typed: Chord { root, suffix, bass },
        passage: Passage { written: SongKey {} },
      }

      (shape, lowest) = match arrangement.fingering(chord, OwnShapes()) {
        :whole(shape) => (shape, bass)
        :without_bass(shape) if bass != root => (shape, root)
        else => panic("a chord that's known has no shape")
      }

      heard = strummed(shape, capo).map(note => (note - root.pitch()).floor_mod(12))
      expect heard.all(tone => tones.has(tone))
      expect tones.all(tone => heard.has(tone) or (tone == 7 and tones.size > 3))
      expect strummed(shape, capo).min().map(note => note % 12) == Int(lowest.pitch())
    }
  }
}

test "with one string moved, a shape is still its chord just if it has the notes and the bass" {
  (suffix, spelling) = each(spellings)
  spelled = chords_named(spelling).map(tone => Int(tone.root.pitch()))
  listed = find_shape(sound_of(chord_named("C{suffix}"))) else panic("it isn't listed")
  bass = chord_named(each("C", "D", "E", "G")).root
  sound = sound_of(Chord { ..chord_named("C{suffix}"), bass })
  for string in 0..6 {
    for fret in -1..12 {
      var moved = Shape { ..listed, is_easy: false }
      if fret < 0 { moved.frets[string] = none } else { moved.frets[string] = fret }
      heard = strummed(moved, 0).map(note => note % 12)
      is_right = heard.all(tone => spelled.has(tone) or tone == bass.pitch())
        and spelled.all(tone => heard.has(tone) or (tone == 7 and spelled.size > 3))
        and strummed(moved, 0).min().map(note => note % 12) == Int(bass.pitch())
      expect plays_with_bass_lowest(moved.frets, 0, sound) == is_right
    }
  }
}

test "with one string moved, a definition is drawn just if it has the notes, and a slash's bass" {
  (suffix, spelling) = each(spellings)
  spelled = chords_named(spelling).map(tone => Int(tone.root.pitch()))
  listed = find_shape(sound_of(chord_named("C{suffix}"))) else panic("it isn't listed")
  name = "C{suffix}{each("", "/C", "/E", "/G")}"
  chord = PlayedChord { typed: chord_named(name), passage: Passage { written: SongKey {} } }
  bass = chord.typed.bass.map(note => Int(note.pitch()))
  arrangement = Arrangement { written: SongKey {}, chosen: key_named("D"), capo: 2 }
  for string in 0..6 {
    for fret in -1..10 {
      var moved = Shape { ..listed, is_easy: false }
      if fret < 0 { moved.frets[string] = none } else { moved.frets[string] = fret }
      heard = strummed(moved, 0).map(note => note % 12)
      is_right = heard.all(tone => spelled.has(tone) or tone == bass)
        and spelled.all(tone => heard.has(tone) or (tone == 7 and spelled.size > 3))
        and (bass is none or strummed(moved, 0).min().map(note => note % 12) == bass)
        and fits_diagram(moved)
      definition = "{name} frets {describe_frets(moved)}"
      var own = OwnShapes()
      own.define(definition) catch _ {
        expect (definition, is_right) == (definition, false)
        continue
      }

      expect is_right
        and arrangement.fingering(chord, own) is :whole(shape)
        and shape.frets == moved.frets
    }
  }
}
