import ./helpers { key_named }

fn scale_of(name: Str) -> Text {
  Letter.all
    .map(letter => transpose_note(Note { letter }, SongKey {}, key_named(name)).name())
    .join(" ")
}

expect scale_of("E") == "E F♯ G♯ A B C♯ D♯"
expect scale_of("F#") == "F♯ G♯ A♯ B C♯ D♯ E♯"
expect scale_of("Gb") == "G♭ A♭ B♭ C♭ D♭ E♭ F"

test "stepping by semitones gives each key its usual name" {
  majors = List.filled_by(12, step => key_named("C").moved(step).name())
  minors = List.filled_by(12, step => key_named("Am").moved(-step).name())
  expect majors.join(" ") == "C D♭ D E♭ E F F♯ G A♭ A B♭ B"
  expect minors.join(" ") == "Am G♯m Gm F♯m Fm Em E♭m Dm C♯m Cm Bm B♭m"
}

test "a later key has its usual name, unless it has the opening key's scale" {
  (opening, later, name) = each(
    ("C", "Gb", "F♯"),
    ("Gb", "C#", "D♭"),
    ("F#", "Ebm", "D♯m"),
    ("Ebm", "F#", "G♭"),
    ("C#", "Db", "C♯"),
    ("Gb", "Gbm", "F♯m"),
  )

  expect key_named(later).named_after(key_named(opening)).name() == name
}

test "both of a key's names read back as that key" (song_key: SongKey) {
  expect SongKey.parse(song_key.name()) == song_key
  expect SongKey.parse(song_key.full_name()) == song_key
}

expect key_named("D#").name() == "E♭"
expect SongKey.parse("G7") is none
