import ./helpers { chords_named }

fn guess(names: Str) -> Text { guess_key(chords_named(names)).name() }

expect guess("") == "C"
expect guess("Em") == "Em"
expect guess("G C D G") == "G"
expect guess("C G Am F") == "C"
expect guess("Am F C G") == "Am"
expect guess("Dm7 G7 Cmaj7") == "C"
expect guess("A7 D7 A7 E7 D7 A7 E7") == "A"
expect guess("Am C D F Am C E7") == "Am"
expect guess("C D G Em C D G") == "G"
expect guess("F# B C#") == "F♯"
expect guess("Gb Cb Db") == "G♭"
