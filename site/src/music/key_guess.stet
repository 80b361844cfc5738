// Guesses the key of a song that doesn't give one.
import ./chord { Chord }
import ./keys { SongKey }
import ./note { Pitch }
import ./quality { has_minor_third }

// The chords are in the order that they're played.
pub fn guess_key(chords: [Chord]) -> SongKey {
  var candidates = List<SongKey>()
  for signature in -7..=7 {
    for is_minor in [false, true] { candidates.push(SongKey { signature, is_minor }) }
  }

  // Keys such as F♯ and G♭ fit equally well, so the way that the chords were typed decides.
  best = candidates.min_by(candidate => {
    tonic_chords = chords.count(chord => chord.root == candidate.tonic())
    (-fit(candidate, chords), -tonic_chords, candidate.signature.abs())
  })

  best else panic("there are always candidates")
}

fn fit(candidate: SongKey, chords: [Chord]) -> Int {
  var total = 0
  for index, chord in chords {
    step = candidate.tonic().semitones_to(chord.root)
    is_minor = has_minor_third(chord.suffix)
    total += familiarity(candidate.is_minor, step, is_minor)

    // Most songs begin or end at home.
    is_home = step == 0 and is_minor == candidate.is_minor
    if is_home and index == 0 { total += 4 }
    if is_home and index == chords.size - 1 { total += 3 }
  }

  total
}

// How usual a chord is in a key, by how many semitones its root is above the tonic.
table familiarity(is_minor_key: Bool, step: Pitch, is_minor_chord: Bool) -> Int {
  false | 0                 | false => 5
  false | 5 or 7            | false => 4
  false | 2 or 4 or 9 or 11 | true  => 3
  false | 2 or 4 or 10      | false => 1
  true  | 0                 | true  => 5
  true  | 5                 | true  => 4
  true  | 7                 | _     => 4
  true  | 3 or 8 or 10      | false => 3
  true  | 2                 | true  => 2
  true  | 5                 | false => 1
  _     | _                 | _     => 0
}
