// Songs that change key, from their text to their sheet.
import test_tabs { BrowserTab, css, role }
import ./helpers { copy_of, facts, open_song, paste_and_bracket, problems, source }

with test_tabs

// The chords, and the marks in parentheses.
fn sheet(tab: BrowserTab) -> Text {
  tab.texts(css(".chord, .key-change"))
    .map(text => text.strip_prefix("Key change: ").map(name => "({name})") else text)
    .join(" ")
}

const lifted = "\{key: G} / Chorus: / [G]one [C]two [D/F#]three /  / Key change: A / Chorus:"

test "a chorus is lifted by a change above its repeat" {
  tab = open_song(each(lifted, lifted.replace("Key change: A", `{key: A}`)))
  expect sheet(tab) == "G C D/F♯ (A major) A D E/G♯" and problems(tab) == []
  expect tab.texts(css("h2:has(small), .key-change")) == ["Key change: A major", "Chorus again"]
  expect tab.texts(css("figcaption")) == ["G", "C", "D/F♯", "A", "D", "E/G♯"]
  tab.type("Key", "B♭ major")
  expect sheet(tab) == "B♭ E♭ F/A (C major) C F G/B" and facts(tab) == ["Key of B♭ major"]
  tab.click("Rehearse")
  expect sheet(tab) == "B♭ E♭ F/A (C major) C F G/B"
}

test "a moved chord leads to the bracket that it came from" {
  tab = open_song(lifted)
  tab.click(css(".chord", text: "E/G♯"))
  tab.press("backspace")
  expect tab.value(source) == lifted.replace(" / ", "\n").replace("[D/F#]", "")
}

test "one capo serves both keys, and the copy comes back with it" {
  tab = open_song(lifted)
  tab.type("Key", "B♭ major")
  expect tab.texts(css(".capos .summary"))[0] == "Capo 3 G shapes Best 5 of 6 easy"
  expect tab.has_text(css(".hint"), "All of these sound in B♭ major, until the key changes.")
  tab.click(css("button[data-fret='3']"))
  shown = "G C D/F♯ (C major, with A shapes) A D E/G♯"
  expect sheet(tab) == shown
  expect tab.texts(css("figure:nth-child(4) :is(figcaption, small)")) == ["A", "sounds C"]
  copied = copy_of(tab)
  tab.click(role(:button, "New song"))
  paste_and_bracket(tab, copied)
  expect sheet(tab) == shown and problems(tab) == []
  expect facts(tab) == ["Key of B♭ major", "Capo 3, with G shapes"]
}

test "rewriting keeps the change in its place, and the repeat as a repeat" {
  tab = open_song(lifted)
  tab.type("Key", "B♭ major")
  paper = tab.texts(css(".paper"))
  tab.click("Rewrite the text")
  expect tab.texts(css(".paper")) == paper
  expect tab.value(source)
    == "\{key: Bb}\nChorus:\n[Bb]one [Eb]two [F/A]three\n\n\{key: C}\nChorus:"
}

test "a later key has its usual name, or else the opening one's signature" {
  tab = open_song(`{key: C} / [C]a [F]b / {key: Db} / [Db]c [Gb]d [Ab]e [Bbm]f`)
  tab.type("Key", "E♭ major")
  expect sheet(tab) == "E♭ A♭ (E major) E A B C♯m"
  tab.click("Reset")
  tab.type(source, "\{key: F#}\n[F#]a\nKey change: Ebm\n[Ebm]b")
  expect sheet(tab) == "F♯ (D♯ minor) D♯m"
}

test "the opening key is guessed from what's above the first change" {
  tab = open_song(
    "Chorus: / [G]a [C]b [D]c [G]d /  / Key change: A / Chorus: /  / Chorus: /  / Key change: G / Chorus:"
  )

  expect facts(tab) == ["Key of G major"] and tab.is_visible("Guessed from the chords")
  expect sheet(tab) == "G C D G (A major) A D E A A D E A (G major) G C D G"
}

fn pasted_with(change: Str) -> BrowserTab {
  tab = open_song(
    "Key: A / Capo 2 / G   C   D / one two three / {change} / A    D    E / four five six"
  )
  tab.click("Put them in brackets")
  tab
}

test "a pasted change names the sounding key, as its song's key line does" {
  tab = pasted_with(each("Key change: B", `{key: A}`))
  expect facts(tab) == ["Key of A major", "Capo 2, with G shapes"] and problems(tab) == []
  expect sheet(tab) == "G C D (B major, with A shapes) A D E"
}

test "a change whose shapes don't sound in its key is a problem" {
  tab = pasted_with("Key change: B, with G shapes")
  expect sheet(tab) == "G C D A D E"
  expect problems(tab)
    == ["Line 4: The text has capo 2, so G shapes sound in A. This change is ignored."]
}

test "a change within a chorus is repeated, and moves with it" {
  tab = open_song(
    "\{key: C} / Chorus: / [C]a / Key change: D / [D]b /  / Chorus: /  / Outro: / [D]c"
  )
  expect tab.count(css(".song-section")) == 3
  expect tab.texts(css(".song-section :is(h2, .chord, .key-change)")) == [
    "Chorus", "C", "Key change: D major", "D",
    "Chorus again", "D", "Key change: E major", "E",
    "Key change: D major", "Outro", "D",
  ]
}

test "a minor chorus stays in its own key after a major verse" {
  top = "\{key: Am} / Chorus: / [Am]a [E7]b /  / Key change: A / Verse 2: / [A]c / "
  if each(false, true) {
    tab = open_song("{top} / Key change: Bm / Chorus:")
    expect sheet(tab) == "Am E7 (A major) A (B minor) Bm F♯7"
  } else {
    tab = open_song("{top} / Chorus:")
    expect sheet(tab) == "Am E7 (A major) A (A minor) Am E7"
    tab.type("Key", "C minor")
    expect sheet(tab) == "Cm G7 (C major) C (C minor) Cm G7"
  }
}

test "a change under a repeat's heading only moves the next one" {
  tab = open_song("\{key: G} / Chorus: / [G]a /  / Chorus: / Key change: A / Chorus:")
  expect sheet(tab) == "G G (A major) A"
}

test "a line that isn't a change gives no mark" {
  tab = open_song(`{key: G} / {key: A} / [G]a`)
  expect sheet(tab) == "G"
  expect problems(tab) == ["Line 2: The song already has a key, so this one is ignored."]
  tab.type(source, "[G]a\n\{key: C}\n[C]b")
  expect sheet(tab) == "G C" and facts(tab) == ["Key of C major"]
  tab.type(source, "[G]a\nKey change: soon\n[C]b")
  expect sheet(tab) == "G C" and tab.count(css(".lyric")) == 3 and problems(tab) == []
  tab.type(source, "Key change: A\n[G]a")
  expect sheet(tab) == "G" and facts(tab) == ["Key of G major"]
  expect problems(tab) == ["Line 1: There's no chord above this change, so it's ignored."]
}
