import ../guitar/shape { CapoFret }
import ../music/keys { Signature }
import ./arranging { arrange }
import ./plain_text { to_plain_text }
import ./reader { read_song }

// The chords of each section. In the text, a " / " stands for a line break.
fn sheet(text: Str, signature: Signature? = none, capo: CapoFret? = none) -> Text {
  song = read_song(text.replace(" / ", "\n"))
  arrangement = arrange(song, signature, capo)
  play(song)
    .map(section => played_chords([section]).map(chord => arrangement.held(chord).name()).join(" "))
    .join(" | ")
}

test "a repeat is in the key that's in force at its own heading" {
  expect sheet("Chorus: [G]a [D/F#]b / Chorus: / Key change: A / Chorus: / Key: G / Chorus:")
    == "G D/F♯ | G D/F♯ | A E/G♯ | G D/F♯"
}

test "a repeat moves from the key of its first chord, and its changes move with it" {
  chorus = "Chorus: la / Key change: C / [C]a / Key change: Dm / [Dm]b / Key change: E"
  expect sheet("[G]x / {chorus} / Chorus: / Outro: [E]c") == "G | C Dm | E F♯m | E"
}

test "a repeat doesn't move between a major key and a minor one" {
  expect sheet("\{key: Am} / Chorus: [Am]a / Key change: B / Chorus: / Key change: Bm / Chorus:")
    == "Am | Am | Bm"
}

test "the diagrams have each chord of a moved repeat once, under the name that it first has" {
  song = read_song("\{key: E}\nChorus: [E]a [F#]b [G#m]c\nKey change: Ab\n\{chorus}\n[Abm]d [Bb]e")
  arrangement = arrange(song, none, none)
  expect distinct_chords(play(song)).map(chord => arrangement.held(chord).name())
    == ["E", "F♯", "G♯m", "A♭", "B♭", "Cm"]
}

// The plain-text copy, below its title and its key.
fn copy_of(text: Str) -> Text {
  song = read_song(text.replace(" / ", "\n"))
  to_plain_text(song, arrange(song, none, none)).lines()[3..].join(" / ")
}

test "a mark is where its key begins, and above the heading if nothing is sung before it" {
  (text, copied) = each(
    ("Key change: A / b / [A]c", "Key change: A major / b / A / c"),
    ("b / Key change: A / \{c: up} / [A]c", "b / Key change: A major / (up) / A / c"),
    ("\{c: up} / Key change: A / [A]c", "(up) / Key change: A major / A / c"),
    ("Tag: / \{c: up} / Key change: A / [A]c", " / Key change: A major / Tag: / (up) / A / c"),
    ("Tag: b / Key change: A / [A]c", " / Tag: / b / Key change: A major / A / c"),
    ("[D] / Key change: A / b / [A]c", "D / Key change: A major / b / A / c"),
  )

  expect copy_of("\{key: G} / [G]a / {text}") == "G / a / {copied}"
}

test "a change shows nothing unless a chord is played in another key" {
  text = "\{key: F#} / [F#]a / " + each(
    "Key change: Gb / b / [Gb]c",
    "Key change: A / b / Key change: F# / [F#]c",
    "b / [F#]c / Key change: A",
  )

  expect copy_of(text) == "F# / a / b / F# / c"
}

test "a repeat's words before its first chord are under its mark" {
  expect copy_of("\{key: G} / Tag: a / [G]b / Key change: A / Tag: / \{c: up}")
    == "Tag: / a / G / b /  / Key change: A major / Tag: / (up) / a / A / b"
}
