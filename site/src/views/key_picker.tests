import test_tabs { css }
import ../helpers { chords, open_with, source }

with test_tabs

test "choosing a key respells every chord, and leaves the text and the cues alone" {
  text = "Chorus:\n[G]a [D/F#]b [Em7]c [x2]\n\nChorus:"
  tab = open_with(text)
  expect tab.value("Key") == "G" and tab.is_visible("Guessed from the chords")
  tab.type("Key", "A♭ major")
  expect chords(tab) == "A♭ E♭/G Fm7 x2 A♭ E♭/G Fm7 x2"
  expect tab.is_visible("Up 1 semitone from G")
  tab.type("Key", "E major")
  expect chords(tab) == "E B/D♯ C♯m7 x2 E B/D♯ C♯m7 x2"
  expect tab.is_visible("Down 3 semitones from G")
  expect tab.texts(css(".facts li")) == ["Key of E major"]
  expect tab.value(source) == text
  tab.click("Reset")
  expect chords(tab) == "G D/F♯ Em7 x2 G D/F♯ Em7 x2"
}

test "twelve steps come back to the start" {
  tab = open_with("\{key: Am}\n[Am]a [E7/G#]b")
  tab.click("Down a semitone")
  expect chords(tab) == "G♯m D♯7/G"
  for _ in 0..13 { tab.click("Up a semitone") }
  expect chords(tab) == "Am E7/G♯" and tab.is_visible("The original key")
}

test "no key is named or can be chosen until a pasted song is bracketed" {
  tab = open_with("Am  Dm  E7    Am\none two three four")
  expect tab.texts(css(".facts li")) == []
  expect ["Key", "Up a semitone", "Down a semitone"].all(control => tab.is_disabled(control))
  tab.press_in("Help", each("u", "d"))
  tab.click("Put them in brackets")
  expect tab.texts(css(".facts li")) == ["Key of A minor"]
  tab.type("Key", "D minor")
  expect chords(tab) == "Dm Gm A7 Dm"
}
