// A song's key line and capo line, from its text to its sheet.
import test_tabs { css }
import ./helpers { chords, facts, open_song, open_with, problems, source }

with test_tabs

test "a pasted capo and key are obeyed, and are rewritten with the chords" {
  tab = open_with("Capo 2\nKey: G\n[G]a [C]b")
  expect facts(tab) == ["Key of A major", "Capo 2, with G shapes"]
  expect tab.count(css(".lyric")) == 1 and chords(tab) == "G C"
  tab.click(css("button[data-fret='0']"))
  expect chords(tab) == "A D"
  tab.click("Rewrite the text")
  expect tab.value(source) == "\{key: A}\n[A]a [D]b"
}

test "lyrics that only begin like a chord, a key or a capo stay lyrics" {
  tab = open_with("Chorus: A day in the life\nAm I blue\nKey: to my heart\nCapo di tutti")
  expect tab.count(css(".chorus .lyric")) == 4 and tab.count(css(".offer, .problems li")) == 0
}

test "a pasted key may be the one that the capo's shapes sound in" {
  set_time_limit(120s)
  tops = [
    "Key: A\nCapo: 2",
    "Key: A\n\{capo: 2}",
    "Capo: 2\nKey: A",
    "Key: G\nCapo: 2",
    "Key: A\nCapo: 2nd fret",
    "Key: A\ncapo on 2nd Fret",
    "Key of A major\nCapo: 2",
    "Key of G\nCapo: 2",
  ]

  tab = open_with("")
  for top in tops {
    tab.type(source, "{top}\n[G]a [C]b [D]c [Em]d")

    // This reads the song as it was saved, and clears the toasts before they cover the frets.
    tab.reload()
    expect facts(tab) == ["Key of A major", "Capo 2, with G shapes"] and chords(tab) == "G C D Em"
    expect tab.count(css(".lyric")) == 1 and problems(tab) == []
    tab.click(css("button[data-fret='0']"))
    expect chords(tab) == "A D E F♯m"
    tab.click("Rewrite the text")
    expect tab.value(source) == "\{key: A}\n[A]a [D]b [E]c [F#m]d"
    expect facts(tab) == ["Key of A major"] and chords(tab) == "A D E F♯m"
  }
}

test "a pasted minor key is weighed against chords that have no third" {
  tab = open_with("Key: F#m\nCapo 2\n[Em7]a [G]b [Dsus4]c [A7sus4]d")
  expect facts(tab) == ["Key of F♯ minor", "Capo 2, with Em shapes"]
  tab.click(css("button[data-fret='0']"))
  expect chords(tab) == "F♯m7 A Esus4 B7sus4"
}

test "when the chords fit both keys, the wording decides" {
  tab = open_with("Key: C\nCapo 5\n[G]a [C]b")
  expect facts(tab) == ["Key of F major", "Capo 5, with C shapes"] and chords(tab) == "G C"
  tab.type(source, "Key of C major\nCapo 5\n[G]a [C]b")
  expect facts(tab) == ["Key of C major", "Capo 5, with G shapes"] and chords(tab) == "G C"
}

test "a key in braces is that of the typed chords, however badly they fit" {
  tab = open_with("\{key: A}\nCapo 2\n[G]a [C]b [D]c [Em]d")
  expect facts(tab) == ["Key of B major", "Capo 2, with A shapes"]
}

test "the key that a song sounds in keeps the name that it was pasted with" {
  tab = open_with("Key: Gb\nCapo 4\n[D]a [G]b [A]c")
  expect facts(tab) == ["Key of G♭ major", "Capo 4, with D shapes"]
  expect tab.is_visible("The original key")
  tab.click(css("button[data-fret='2']"))
  tab.click("Rewrite the text")
  expect facts(tab) == ["Key of G♭ major", "Capo 2, with E shapes"] and chords(tab) == "E A B"
}

test "a line with no fret or key is a lyric, and a fret that's too high is a problem" {
  tab = open_with("Key of my heart\nCapo on the table\nCapo II")
  expect tab.count(css(".lyric")) == 3 and problems(tab) == []
  tab.type(source, each("Capo 9th fret", `{capo: 9}`))
  expect problems(tab) == ["Line 1: Give the capo as a fret from 0 to 7."]
  expect tab.count(css(".lyric")) == 0
}

test "a second capo line is still ignored once the capo has been taken off" {
  tab = open_song("Capo 2 / Capo 4 / [G]a [C]b")
  expect problems(tab) == ["Line 2: The song already has a capo, so this one is ignored."]
  tab.click(css("button[data-fret='0']"))
  tab.click("Rewrite the text")
  expect tab.value(source) == "\{key: A}\n\{capo: 0}\nCapo 4\n[A]a [D]b"
  expect facts(tab) == ["Key of A major"]
  expect problems(tab) == ["Line 3: The song already has a capo, so this one is ignored."]
}

test "a capo, a key and a change may all come between a spaced heading and its words" {
  tab = open_song(`Chorus: /  / [G]a /  / Chorus: /  / Capo 2 / {key: G} / Key change: A / [A]b`)
  expect facts(tab) == ["Key of A major", "Capo 2, with G shapes"] and problems(tab) == []
  expect tab.texts(css(".song-section :is(h2, .chord, .key-change)"))
    == ["Chorus", "G", "Key change: B major, with A shapes", "Chorus", "A"]
}
