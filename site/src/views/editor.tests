import test_tabs { css }
import ../helpers { chords, copy_of, facts, open_with, problems, source }
import ../sheet/arranging { arrange }
import ../sheet/chord_lines { move_into_brackets }
import ../sheet/plain_text { to_plain_text }
import ../sheet/reader { read_song }

with test_tabs

test "clicking a transposed chord selects the one that it came from" {
  tab = open_with("[G]é🎸\n[G]naïve 🎶 [C]b [G]c")
  tab.type("Key", "A major")
  tab.click(css(".chord", text: "D"))
  expect tab.is_focused(source) and tab.texts(css(".found")) == ["D"]
  tab.press("x")
  expect tab.value(source) == "[G]é🎸\n[G]naïve 🎶 xb [G]c"
}

test "a chord in a repeat leads to the chorus that was typed" {
  tab = open_with("Chorus:\n[C]a [F]b\n\nChorus:")
  tab.click(css(".song-section:last-child .chord", text: "F"))
  expect tab.texts(css(".found")) == ["F", "F"]
  tab.press("backspace")
  expect tab.value(source) == "Chorus:\n[C]a b\n\nChorus:" and chords(tab) == "C C"
}

test "the text scrolls to a chord that's out of sight" {
  tab = open_with("la\n".repeat(150) + "la ".repeat(50) + "[Cmaj7]here" + "\nla".repeat(150))
  tab.click(css(".chord"))
  expect tab.bounding_box(css(".is-marked")).overlaps(tab.bounding_box(css(".editor")))
}

test "the sheet marks the chord that the caret is in" {
  tab = open_with("[C]a [F]b")
  expect tab.count(css(".found")) == 0
  for _ in 0..2 { tab.press("left") }
  expect tab.texts(css(".found")) == ["F"]
}

test "a mistyped chord is listed, and its problem leads to it" {
  tab = open_with("[C]a\n[Hm]b")
  tab.click("Line 2: “Hm” isn't a chord name, so it won't be transposed.")
  tab.press("backspace")
  expect tab.value(source) == "[C]a\nb" and problems(tab) == []
}

test "pasted chord lines can be moved into brackets, and back" {
  tab = open_with(" G      C\nAmazing grace")
  tab.click("Put them in brackets")
  expect tab.value(source) == "A[G]mazing [C]grace" and not tab.is_visible("Put them in brackets")
  tab.click("Undo")
  expect tab.value(source) == " G      C\nAmazing grace"
}

test "a chord after tabs goes into the syllable that the field shows it over" {
  tab = open_with("G\t\tC\nAmazing grace how sweet")
  tab.click("Put them in brackets")
  expect tab.value(source) == "[G]Amazing [C]grace how sweet"
}

// The column at which the field draws what follows each of these starts of a line.
fn columns_after(starts: [Text]) -> List<Int> {
  tab = open_with("[C]\n" + starts.map(start => "{start}[C]").join("\n"))
  boxes = tab.bounding_boxes(css(".is-marked"))
  expect boxes.size == starts.size + 1
  letter_width = boxes[0].width / 3.0
  boxes[1..].map(
    box => ((box.x - boxes[0].x) / letter_width).round().to_int() else panic("no width")
  )
}

test "however either line is spaced, a chord goes before the letter that the field shows under it" {
  gaps = each(["\t", "\t\t", " \t"], ["\t ", "\u{a0}\t", "\t   \t"])
  starts = ["", "G", "Am", "Am7", "Dsus", "Cadd9", "F#m7b5/C"].flat_map(
    name => gaps.map(gap => name + gap)
  )

  letters = "abcdefghijklmnopqrstuvwxyz"
  for at, column in columns_after(starts) {
    expect move_into_brackets("{starts[at]}C\n{letters}").ends_with("[C]{letters[column..]}")
    expect move_into_brackets("{" ".repeat(column)}C\n{starts[at]}word").ends_with("[C]word")
  }
}

test "Undo never throws away what was typed since" {
  tab = open_with("G\nla")
  tab.click("Put them in brackets")
  tab.type(source, "new")
  tab.click("Undo")
  expect tab.value(source) == "new"
  expect tab.is_visible("The text has changed since, so that wasn't undone.")
}

test "Undo keeps a key or a capo that was chosen since" {
  tab = open_with("\{key: G}\nG\nla")
  tab.click("Put them in brackets")
  tab.type("Key", "A major")
  tab.click(css(".neck [data-fret='2']"))
  tab.click("Undo")
  expect tab.value(source) == "\{key: G}\nG\nla"
  expect facts(tab) == ["Key of A major", "Capo 2, with G shapes"]
}

test "a rewrite that another tab has overtaken isn't called done" {
  tab = open_with("G\nla")
  tab.store(
    :local,
    "songbook",
    `{"songs": [{"id": "auld-lang-syne", "text": "G\nnewer"}]}`,
    is_heard: false,
  )
  tab.click("Put them in brackets")
  expect tab.value(source) == "G\nnewer" and not tab.is_visible("Undo")
  expect tab.is_visible("Another tab has changed the text, so it wasn't rewritten.")
}

test "the text can be rewritten to match the sheet, which stays as it was" {
  tab = open_with("\{t: T}\n\{key: Eb}\nChorus:\n[Eb]a [Bb/D]b [x2]\n\nChorus:")
  expect not tab.is_visible("Rewrite the text")
  tab.type("Key", "G♭ major")
  tab.click(css("button[data-fret='4']"))
  sheet = tab.texts(css(".paper"))
  tab.click("Rewrite the text")
  expect tab.value(source)
    == "\{t: T}\n\{key: D}\n\{capo: 4}\nChorus:\n[D]a [A/C#]b [x2]\n\nChorus:"
  expect tab.texts(css(".paper")) == sheet and not tab.is_visible("Rewrite the text")
}

test "a capo can be written into the text, and taken out again" {
  text = "\{key: G}\n[G]a [C]b"
  tab = open_with(text)
  tab.type("Key", "A major")
  tab.click(css(".neck [data-fret='2']"))
  expect tab.has_text(css(".offer"), "The text has no capo, and the sheet has capo 2.")
  tab.click("Rewrite the text")
  expect tab.is_visible("The text now has the sheet's capo.")
  expect tab.value(source) == "\{key: G}\n\{capo: 2}\n[G]a [C]b"
  expect facts(tab) == ["Key of A major", "Capo 2, with G shapes"] and chords(tab) == "G C"
  expect not tab.is_visible("Rewrite the text")
  tab.type("Key", "G major")
  tab.click(css(".neck [data-fret='0']"))
  tab.click("Rewrite the text")
  expect tab.value(source) == text and not tab.is_visible("Rewrite the text")
}

test "writing the capo of a song that has no key gives it none, and keeps an earlier choice" {
  tab = open_with("[G]la")
  tab.type("Key", "B major")
  tab.type(source, "la")
  tab.click(css(".neck [data-fret='2']"))
  tab.click("Rewrite the text")
  expect tab.value(source) == "\{capo: 2}\nla" and facts(tab) == ["Capo 2"]
  tab.paste(source, "[G]")
  expect facts(tab) == ["Key of B major", "Capo 2, with A shapes"]
}

// The sheet that someone gets who opens a text afresh.
fn sheet_from(text: Str) -> Text {
  song = read_song(text)
  to_plain_text(song, arrange(song, none, none))
}

test "a rewrite is offered just if the text alone doesn't give the sheet, and then it does" {
  set_time_limit(120s)
  text = each("[G]a [C]b", "\{key: G}\n\{capo: 2}\n[G]a", "Key: A\nCapo 2\n[G]a [C]b", "Capo 2\nla")
  tab = open_with(text)
  for (key_name, fret) in [("A", 2), ("A", 0), ("B", 2), ("G", 0), ("G", 0), ("G", 5)] {
    tab.reload()
    if not tab.is_disabled("Key") { tab.type("Key", "{key_name} major") }
    tab.click(css(".neck [data-fret='{fret}']"))
    sheet = copy_of(tab)
    is_offered = tab.is_visible("Rewrite the text")
    expect is_offered == (sheet_from(tab.value(source)) != sheet)
    if is_offered { tab.click("Rewrite the text") }
    expect sheet_from(tab.value(source)) == sheet and not tab.is_visible("Rewrite the text")
  }
}

test "a capo line under a heading is rewritten with no change to the sections" {
  tab = open_with("\{key: G}\nChorus:\n[G]a\nChorus:\nCapo 2\n\{soc}\n[C]b")
  tab.type("Key", "B major")
  parts = css(".song-section :is(h2, .chord)")
  expect tab.texts(parts) == ["Chorus", "A", "Chorus", "D"]
  tab.click("Rewrite the text")
  expect tab.value(source) == "\{key: A}\n\{capo: 2}\nChorus:\n[A]a\nChorus:\n\{soc}\n[D]b"
  expect tab.texts(parts) == ["Chorus", "A", "Chorus", "D"]
}

test "a rewrite that would drop a repeat isn't made" {
  // Each repeat is 1,000 bytes with a G, so there's just room for them all.
  text = "\{key: G}\nChorus:\n[G]{"o".repeat(996)}" + "\nChorus:".repeat(101)
  tab = open_with(text)
  tab.type("Key", "F♯ major")
  tab.click("Rewrite the text")
  expect tab.value(source) == text and tab.count(css(".chord")) == 102
  expect tab.is_visible("The repeats are too long to stay the same, so the text wasn't rewritten.")
}

test "a byte order mark in pasted text doesn't shift the first line's chords" {
  tab = open_with("\u{feff}Oh [G]hello [C]you")
  tab.type("Key", "A major")
  if each(false, true) {
    tab.click(css(".chord", text: "D"))
    tab.press("backspace")
    expect tab.value(source) == "Oh [G]hello you"
  } else {
    tab.click("Rewrite the text")
    expect tab.value(source) == "\{key: A}\nOh [A]hello [D]you"
  }
}

test "the sheet scrolls to the line that's being typed" {
  tab = open_with("[C]la\n".repeat(60))
  tab.press("z")
  expect tab.bounding_box(css(".lyric", text: "z")).overlaps(tab.bounding_box(css(".desk")))
}

test "every chord of a pasted song moves to the new key" {
  tab = open_with("""
    \{key: Am}
    Intro: Am C D F Am E Am E
    [Solo] Am C D F
       Am     C         D        (F)
    There is a house in New Orleans
    """)

  tab.click("Put them in brackets")
  tab.type("Key", "C minor")
  expect chords(tab) == "Cm E♭ F A♭ Cm G Cm G Cm E♭ F A♭ Cm E♭ F (A♭)"
}

test "chords after a heading are bracketed on its line" {
  tab = open_with("\{key: G}\nIntro: G | C D/F# x2\nHello there")
  tab.click("Put them in brackets")
  expect tab.value(source) == "\{key: G}\nIntro: [G] [|] [C] [D/F#] [x2]\nHello there"
  tab.type("Key", "A major")
  expect chords(tab) == "A | D E/G♯ x2"
}

test "a heading in square brackets may have chords after it" {
  tab = open_with("\{key: Am}\n[Solo] Am C")
  expect problems(tab) == []
  tab.click("Put them in brackets")
  expect tab.value(source) == "\{key: Am}\n[Solo] [Am] [C]" and problems(tab) == []
  tab.type("Key", "C minor")
  expect tab.texts(css(".song-section h2")) == ["Solo"] and chords(tab) == "Cm E♭"
}

test "an optional chord is transposed, found and rewritten in its parentheses" {
  tab = open_with("\{key: G}\nG     (C)   C\nHello there you")
  tab.click("Put them in brackets")
  expect tab.value(source) == "\{key: G}\n[G]Hello [(C)]there [C]you"
  tab.type("Key", "A major")
  expect chords(tab) == "A (D) D" and tab.texts(css("figcaption")) == ["A", "D"]
  expect tab.texts(css("[data-fret='0'] .score")) == ["2 of 2 easy"]
  if each(false, true) {
    tab.click(css(".chord", text: "(D)"))
    tab.press("backspace")
    expect tab.value(source) == "\{key: G}\n[G]Hello there [C]you"
  } else {
    tab.click("Rewrite the text")
    expect tab.value(source) == "\{key: A}\n[A]Hello [(D)]there [D]you"
  }
}

test "tablature is neither bracketed nor transposed" {
  tablature = "D--2--2-\nA-3-----\nE-------"
  tab = open_with("\{key: G}\n{tablature}\n\nG   C\none two")
  tab.click("Put them in brackets")
  tab.type("Key", "A major")
  expect tab.value(source) == "\{key: G}\n{tablature}\n\n[G]one [C]two"
  expect tab.texts(css(".lyric"))[..3].join("\n") == tablature
  expect chords(tab) == "A D" and tab.texts(css("figcaption")) == ["A", "D"]
  tab.type(source, "G--- C---")
  tab.click("Put them in brackets")
  expect tab.value(source) == "[G---] [C---]"
}

test "tablature may have a space after each string's name" {
  tablature = "B |--------|\nG |--------|\nD |--2--4--|"
  tab = open_with("{tablature}\n\nC   F\none two")
  tab.click("Put them in brackets")
  tab.type("Key", "D major")
  expect tab.value(source) == "{tablature}\n\n[C]one [F]two"
  expect tab.texts(css(".lyric"))[..3].join("\n") == tablature
  expect chords(tab) == "D G" and tab.texts(css("figcaption")) == ["D", "G"]
}
