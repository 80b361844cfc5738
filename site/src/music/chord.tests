import ./helpers { chord_named, chords_named, key_named }

fn transpose(names: Str, from: Str, to: Str) -> Text {
  chords = chords_named(names)
  chords.map(chord => chord.transposed(key_named(from), key_named(to)).name()).join(" ")
}

test "chords take the sharps or flats of the new key" {
  expect transpose("G D/F# Em7 Cadd9", "G", "Ab") == "A♭ E♭/G Fm7 D♭add9"
  expect transpose("G D/F# Em7 Cadd9", "G", "B") == "B F♯/A♯ G♯m7 Eadd9"
  expect transpose("C F Bm7b5", "C", "F#") == "F♯ B E♯m7♭5"
  expect transpose("C F Bm7b5", "C", "Gb") == "G♭ C♭ Fm7♭5"
}

test "chords from outside the scale keep their degree" {
  expect transpose("Bb Ab C#dim E/G#", "C", "D") == "C B♭ D♯dim F♯/A♯"
  expect transpose("Bb Ab C#dim E/G#", "C", "F") == "E♭ D♭ F♯dim A/C♯"
  expect transpose("Am Am/G# Am/G Am/F# E7", "Am", "Dm") == "Dm Dm/C♯ Dm/C Dm/B A7"
}

test "a double sharp or flat gets its plain name, and the bass follows" {
  expect transpose("Ab/C", "C", "Db") == "A/C♯"
  expect transpose("G#dim", "C", "B") == "Gdim"
}

test "a misspelled chord is put right" {
  expect transpose("F A# D#/A#", "F", "F") == "F B♭ E♭/B♭"
  expect transpose("A# D/Gb", "C", "D") == "C E/G♯"
}

test "when a root changes its name, any bass follows it" {
  expect transpose("G#/A# C#/D# A#/D#", "C", "C") == "A♭/B♭ D♭/E♭ B♭/E♭"
  expect transpose("Ab/Bb Db/Eb Ab/G", "C", "Db") == "A/B D/E A/G♯"
}

test "a bass keeps its name if that's one of two for its interval" {
  names = "D♯dim7/C Cdim7/A C/F♯ Cdim/G♭ Caug/G♯ C/A♭"
  expect transpose(names, "C", "C") == names
}

test "chord names read back as they were typed" {
  name = each("C", "F#m7b5", "Bb13(#11)", "C6/9", "C6/9/E", "DmMaj7", "E7#9", "Gsus4/Bb", "AΔ7")
  expect to_ascii(chord_named(name).name()) == name
}

test "words and slips aren't chords" {
  name = each("", "Chorus", "Bridge", "End", "Go", "H7", "am", "C/", "C/H", "C/Em", "C#b5", "C G")
  expect Chord.parse(name) is none
}

test "a transposed chord's name reads back as that chord" (
  root: Note,
  bass: Note?,
  to: keys.Signature,
) {
  typed = Chord { root, suffix: each("", "m7b5", "(b5)", "6/9"), bass }
  moved = typed.transposed(SongKey {}, SongKey { signature: to })
  expect Chord.parse(moved.name()) == moved
}
