// Songs with several kinds of directive, from their text to their sheet.
import test_tabs { css }
import ./helpers { copy_of, open_song, problems, source }

with test_tabs

const top = `{t: One} / {TITLE Two} / {artist: A} / {subtitle: B}`
const rest = `{tempo: 90} / {time: 3/4} / {c: softly}`

test "the copy has the later title and artist, and then the key, the details and the comment" {
  expect copy_of(open_song("{top} / {rest} / [G]la")).lines()
    == ["Two", "B", "Key of G major", "Tempo 90", "3/4 time", "", "(softly)", "G", "la"]
}

test "a rewrite puts the key under the titles and artists, however they're spelled" {
  tab = open_song("{top} / {rest} / [G]la")
  tab.type("Key", "A major")
  tab.click("Rewrite the text")
  expect tab.value(source).replace("\n", " / ") == "{top} / \{key: A} / {rest} / [A]la"
}

test "each kind of mistake has its own words, and they're listed in order" {
  tab = open_song(`{colour: red} / {key: H} / {key change: A} / {chorus} / [G]a [C b / {c: [D]}`)
  expect problems(tab) == [
    "Line 1: “\{colour}” isn't understood, so it's left off the sheet.",
    "Line 2: Give the key as a name such as G, Bb or F#m.",
    "Line 3: Give the key as a name such as G, Bb or F#m.",
    "Line 4: “Chorus” has no lines, and there's no earlier one to repeat.",
    "Line 5: A bracket is missing its partner.",
    "Line 6: “D” is inside braces, so it won't be transposed.",
  ]
}

test "any closing directive ends a section that a directive began" {
  tab = open_song(`{sob} / [G]a /  / [C]b / {eov} / [D]c /  / Bridge:`)
  expect tab.count(css(".song-section")) == 3 and problems(tab) == []
  expect tab.texts(css(".song-section :is(h2, .chord)"))
    == ["Bridge", "G", "C", "D", "Bridge again", "G", "C"]
  expect tab.texts(css(".song-section:not(:has(h2)) .chord")) == ["D"]
}
