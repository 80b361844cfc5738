import test_tabs { BrowserTab, css }
import ../helpers { chords, copy_of, facts, open_with, source }

with test_tabs

test "choosing a key respells every chord, and leaves the text and the cues alone" {
  text = "Chorus:\n[G]a [D/F#]b [Em7]c [x2]\n\nChorus:"
  tab = open_with(text)
  expect tab.value("Key") == "G" and tab.is_visible("Guessed from the chords")
  tab.type("Key", "A♭ major")
  expect chords(tab) == "A♭ E♭/G Fm7 x2 A♭ E♭/G Fm7 x2"
  expect tab.is_visible("Up 1 semitone from G")
  tab.type("Key", "E major")
  expect chords(tab) == "E B/D♯ C♯m7 x2 E B/D♯ C♯m7 x2"
  expect tab.is_visible("Down 3 semitones from G")
  expect facts(tab) == ["Key of E major"]
  expect tab.value(source) == text
  tab.click("Reset")
  expect chords(tab) == "G D/F♯ Em7 x2 G D/F♯ Em7 x2"
}

test "twelve steps come back to the start" {
  tab = open_with("\{key: Am}\n[Am]a [E7/G#]b")
  tab.click("Down a semitone")
  expect chords(tab) == "G♯m D♯7/G"
  for _ in 0..13 { tab.click("Up a semitone") }
  expect chords(tab) == "Am E7/G♯" and tab.is_visible("The original key")
}

test "no key is named or can be chosen until a pasted song is bracketed" {
  tab = open_with("Am  Dm  E7    Am\none two three four")
  expect facts(tab) == []
  expect ["Key", "Up a semitone", "Down a semitone"].all(control => tab.is_disabled(control))
  tab.press_in("Help", each("u", "d"))
  tab.click("Put them in brackets")
  expect facts(tab) == ["Key of A minor"]
  tab.type("Key", "D minor")
  expect chords(tab) == "Dm Gm A7 Dm"
}

// The sheet, the tools and the offer under the text.
fn names_a_key(tab: BrowserTab) -> Bool {
  shown = tab.texts(css(".paper, .tools, .offer")).join(" ")
  shown.words().list().any(word => SongKey.parse(word.trim_suffix(",")) is not none)
}

test "a song with no chord and no key names none anywhere, and keeps an earlier choice" {
  set_time_limit(120s)
  tab = open_with("[G]la")
  tab.type("Key", "A major")
  if each(false, true) { tab.click(css("button[data-fret='2']")) }
  expect names_a_key(tab)
  for text in ["", "la [x2] [Hm]", "Capo 3\nla", "\{key: H}\nla", "# [G]la"] {
    tab.type(source, text)
    expect not names_a_key(tab) and not tab.is_visible("Reset")
    tab.press_in("Help", "u")
    copied = copy_of(tab)
    expect not copied.contains("Key") and not copied.contains("shapes")
  }

  // The choice is a signature, which has three sharps.
  tab.type(source, "\{key: Em}")
  expect tab.value("Key") == "F♯m" and tab.is_visible("Reset")
  tab.type(source, "[G]la")
  expect tab.value("Key") == "A"
}
