import ../guitar/shape { CapoFret }
import ../music/keys { Signature }
import ./arranging { arrange }
import ./reader { read_song }

// The chords of each section. In the text, a " / " stands for a line break.
fn sheet(text: Str, signature: Signature? = none, capo: CapoFret? = none) -> Text {
  song = read_song(text.replace(" / ", "\n"))
  arrangement = arrange(song, signature, capo)
  play(song)
    .map(section => played_chords([section]).map(chord => arrangement.held(chord).name()).join(" "))
    .join(" | ")
}

test "a repeat is in the key that's in force at its own heading" {
  expect sheet("Chorus: [G]a [D/F#]b / Chorus: / Key change: A / Chorus: / Key: G / Chorus:")
    == "G D/F♯ | G D/F♯ | A E/G♯ | G D/F♯"
}

test "a repeat moves from the key of its first chord, and its changes move with it" {
  chorus = "Chorus: la / Key change: C / [C]a / Key change: Dm / [Dm]b / Key change: E"
  expect sheet("[G]x / {chorus} / Chorus: / Outro: [E]c") == "G | C Dm | E F♯m | E"
}

test "a repeat doesn't move between a major key and a minor one" {
  expect sheet("\{key: Am} / Chorus: [Am]a / Key change: B / Chorus: / Key change: Bm / Chorus:")
    == "Am | Am | Bm"
}

test "the diagrams have each chord of a moved repeat once, under the name that it first has" {
  song = read_song("\{key: E}\nChorus: [E]a [F#]b [G#m]c\nKey change: Ab\n\{chorus}\n[Abm]d [Bb]e")
  arrangement = arrange(song, none, none)
  expect distinct_chords(play(song)).map(chord => arrangement.held(chord).name())
    == ["E", "F♯", "G♯m", "A♭", "B♭", "Cm"]
}
