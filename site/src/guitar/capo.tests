import ../music/helpers { key_named, played_in }

fn ranking(names: Str, written: Str, chosen: Str) -> Text {
  arrangement = Arrangement { written: key_named(written), chosen: key_named(chosen) }
  choices = rank_capos(arrangement, played_in(arrangement.written, names), OwnShapes())
  choices.map(choice => "{choice.fret}:{choice.easy_count}").join(" ")
}

// From the nut up, the shapes are in B♭, A, A♭, G, F♯, F, E and E♭.
expect ranking("G C D Em", "G", "Bb") == "3:4 1:3 5:2 6:2 0:0 2:0 4:0 7:0"
expect ranking("", "C", "C") == "0:0 1:0 2:0 3:0 4:0 5:0 6:0 7:0"

// Fadd9 has no open string. The easy ones here are Eadd9 and Cadd9.
expect ranking("Fadd9", "F", "F") == "1:1 5:1 0:0 2:0 3:0 4:0 6:0 7:0"
