test "every note's name reads back as that note" {
  note = Note { letter: each(Letter.all), accidental: each(Accidental.all) }
  expect read_note(to_ascii(note.name())) == some((note, ""))
}

test "each name has the pitch that it has on a piano" {
  names = [
    "C B#", "C# Db", "D C##", "D# Eb", "E Fb", "F E#", "F# Gb", "G", "G# Ab", "A Bbb", "A# Bb",
    "B Cb",
  ]
  for pitch, spellings in names {
    for name in spellings.words() { expect read_note(name)?.0.pitch() == pitch }
  }
}

expect read_note("H") is none
expect read_note("") is none
expect read_note("Bbm7")?.1 == "m7"
