import ../music/helpers { chord_named, chords_named, key_named }

const g_to_b_flat = Arrangement { written: key_named("G"), chosen: key_named("Bb"), capo: 1 }

test "with a capo, the shapes are lower than what's heard" {
  typed = chords_named("G C D/F# Em")
  expect typed.map(chord => g_to_b_flat.heard(chord).name()) == ["B♭", "E♭", "F/A", "Gm"]
  expect typed.map(chord => g_to_b_flat.held(chord).name()) == ["A", "D", "E/G♯", "F♯m"]
  expect g_to_b_flat.fingering(typed[0]) is :whole(shape) and shape.frets == [none, 0, 2, 2, 2, 0]
}

test "a chord that isn't in the list is never passed off as another" {
  expect g_to_b_flat.fingering(chord_named("G/A")) is :without_bass(_)
  expect not g_to_b_flat.fingering(chord_named("G/A")).is_easy()
  expect g_to_b_flat.fingering(chord_named("G7#9")) is :unknown
}

test "a shape is the one that the sheet names" (arrangement: Arrangement) {
  typed = chord_named(each("C", "F#m7", "Bb/D", "Ebdim7"))
  expect arrangement.fingering(typed) is :whole(shape)
    and sound_of(arrangement.held(typed)) == shape.sound
}
