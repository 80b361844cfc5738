// Songs that give their chords fingerings, from their text to their diagrams.
import test_tabs { BrowserTab, css }
import ./guitar/shape { note_on }
import ./helpers { chords, copy_of, open_song, problems, source }
import ./music/helpers as music
import ./sheet/arranging { arrange }
import ./sheet/playing { distinct_chords, play }
import ./sheet/reader { read_song }

with test_tabs

fn diagrams(tab: BrowserTab) -> List<Text> {
  List.filled_by(tab.count(css("figure")), at => {
    drawing = css("figure:nth-child({at + 1}) svg")
    if tab.count(drawing) == 0 { "none" } else { tab.name_of(drawing) }
  })
}

fn score(tab: BrowserTab, fret: Int) -> Text {
  tab.texts(css("button[data-fret='{fret}'] .score")).join("")
}

test "a definition anywhere gives its chord's diagram, and isn't on the sheet or in the copy" {
  tab = open_song(
    each(
      `{key: G} / {define: G 320033} / [G]one [C]two`,
      `{key: G} / [G]one [C]two / {define: G 320033}`,
    )
  )

  expect diagrams(tab) == ["G: 3 2 0 0 3 3", "C: x 3 2 0 1 0"] and problems(tab) == []
  expect tab.count(css("figure:first-child .press")) == 4
  expect tab.texts(css(".press text")) == ["3", "2", "1"]
  expect not tab.has_text(css(".paper"), "define")
  expect copy_of(tab) == "Untitled song\nKey of G major\n\nG   C\none two\n"
}

test "a defined chord is strummed with its own notes" {
  song = read_song("\{key: G}\n\{define: G 320033}\n[G]one [C]two")
  chord = distinct_chords(play(song))[0]
  :whole(shape) = arrange(song, none, none).fingering(chord, song.own_shapes) else panic("no shape")
  notes = List.filled_by(6, string => note_on(string, shape.frets[string] else panic("muted"), 0))
  expect notes.map(note => note % 12)
    == music.chords_named("G B D G D G").map(tone => Int(tone.root.pitch()))
}

const unlisted =
  `{key: G} / {define: C2 x30033} / {define: Dadd11 frets N 5 4 0 3 5} / [G]a [C2]b [Dadd11]c`

test "chords that the list lacks are drawn, and count as easy" {
  tab = open_song(unlisted)
  expect diagrams(tab) == ["G: 3 2 0 0 0 3", "C2: x 3 0 0 3 3", "Dadd11: x 5 4 0 3 5"]
  expect tab.texts(css(".top-fret")) == ["3"] and tab.count(css("figure:last-child .nut")) == 0
  expect score(tab, 0) == "3 of 3 easy" and problems(tab) == []
  expect tab.texts(css("[data-fret='0'] .easy")) == ["G", "C2", "Dadd11"]
  tab.type(source, "\{key: G}\n[G]a [C2]b [Dadd11]c")
  expect score(tab, 0) == "1 of 3 easy"
}

test "a definition belongs to the name on the sheet, in any key and under any capo" {
  tab = open_song(unlisted)
  tab.type("Key", "A major")
  expect diagrams(tab) == ["A: x 0 2 2 2 0", "none", "none"]
  expect tab.texts(css(".capos .summary"))[0] == "Capo 2 G shapes Best 3 of 3 easy"
  tab.click(css("button[data-fret='2']"))
  expect diagrams(tab) == ["G: 3 2 0 0 0 3", "C2: x 3 0 0 3 3", "Dadd11: x 5 4 0 3 5"]
  expect tab.texts(css("figure small")) == ["sounds A", "sounds D2", "sounds Eadd11"]
}

test "rewriting leaves a definition as it is, and the diagrams as they were" {
  tab = open_song(`{key: G} / {define: G 320033} / [G]a [D]b`)
  tab.type("Key", "C major")
  expect diagrams(tab) == ["C: x 3 2 0 1 0", "G: 3 2 0 0 3 3"]
  tab.click("Rewrite the text")
  expect tab.value(source) == "\{key: C}\n\{define: G 320033}\n[C]a [G]b"
  expect diagrams(tab) == ["C: x 3 2 0 1 0", "G: 3 2 0 0 3 3"]
}

test "ChordPro's form has a base fret and fingers, and a barre isn't easy" {
  tab = open_song(
    `{key: A} / {define: A base-fret 5 frets 1 3 3 2 1 1 fingers 1 3 4 2 1 1} / [A]a [D]b`
  )

  expect diagrams(tab) == ["A: 5 7 7 6 5 5", "D: x x 0 2 3 2"]
  expect tab.texts(css(".top-fret")) == ["5"] and score(tab, 0) == "1 of 2 easy"
  expect tab.texts(css("figure:first-child .press text")) == ["1", "3", "4", "2"]
  barre = css("figure:first-child [data-finger='1'] rect")
  expect ["x", "y", "width"].map(name => tab.attribute(barre, name) else "") == ["11", "14", "60"]
}

test "two names for one chord are one, and a chord that isn't on the sheet adds nothing" {
  tab = open_song(
    `{key: F} / {define: A# 688766} / {define: Am 577555} / {define: E7 022130} / [Bb]a [(Bb)]b [Amin]c`
  )

  expect diagrams(tab) == ["B♭: 6 8 8 7 6 6", "Amin: 5 7 7 5 5 5"] and problems(tab) == []
}

test "a slash chord takes its own shape, or the list's, before it leaves out its bass" {
  tab = open_song(`{define: G 320033} / {define: C/D xx0010} / [G/A]a [G/B]b [C/D]c`)
  expect diagrams(tab) == ["G: 3 2 0 0 3 3", "G/B: x 2 0 0 0 3", "C/D: x x 0 0 1 0"]
  expect tab.texts(css("figure small")) == ["no A bass"] and score(tab, 0) == "2 of 3 easy"
}

test "a slash chord isn't said to lack a bass that the song's own shape has" {
  tab = open_song(`{define: Fmaj7 x33210} / [Fmaj7/C]a [Fmaj7/G]b`)
  expect diagrams(tab) == ["Fmaj7: x 3 3 2 1 0", "Fmaj7: x 3 3 2 1 0"]
  expect tab.texts(css("figure small")) == ["no G bass"]
}

test "a moved repeat takes the definition of the chord that it shows" {
  tab = open_song(`{define: G 320033} / Chorus: [F]a / Key change: G / Chorus:`)
  expect chords(tab) == "F G" and diagrams(tab) == ["F: 1 3 3 2 1 1", "G: 3 2 0 0 3 3"]
}

test "a definition that can't be used is ignored, and says why" {
  (definition, reason) = each(
    ("G 32003", "Give a chord and six frets, as in “G 320033” or “G frets 3 2 0 0 3 3”."),
    ("Chorus 320033", "“Chorus” isn't a chord name."),
    ("G xxxxxx", "It plays no string."),
    ("G 320007", "It doesn't fit the diagram's 4 frets."),
    ("G x32010", "It sounds C, which isn't a note of G."),
  )

  tab = open_song("\{define: {definition}} / [G]a")
  expect diagrams(tab) == ["G: 3 2 0 0 0 3"]
  expect problems(tab) == ["Line 1: {reason} This definition is ignored."]
}

fn open_defined(definition: Str) -> BrowserTab {
  open_song("\{define: {definition}} / [{definition.cut(' ').0}]la")
}

test "a seventh that the name doesn't call for is refused" {
  (definition, reason) = each(
    ("Cmaj9 x32330", "It sounds B♭, which isn't a note of Cmaj9."),
    ("Am(maj7) x02010", "It sounds G, which isn't a note of Am(maj7)."),
    ("Gadd11 320001", "It sounds F, which isn't a note of Gadd11."),
  )

  tab = open_defined(definition)
  expect problems(tab) == ["Line 1: {reason} This definition is ignored."]
  expect diagrams(tab) == ["none"]
}

test "a definition that has its chord's notes is drawn" {
  definition = each("Cmaj9 x32430", "Am(maj7) x02110", "Gadd11 320013", "C9 x32330")
  tab = open_defined(definition)
  expect diagrams(tab).map(name => name.replace(" ", "").replace(":", " ")) == [definition]
  expect problems(tab) == []
}

test "a chord with no slash may have any of its notes lowest" {
  definition = each("Bm xx4432", "C 332010", "A 002220", "Fmaj7 x33210")
  tab = open_defined(definition)
  expect diagrams(tab).map(name => name.replace(" ", "").replace(":", " ")) == [definition]
  expect problems(tab) == []
}

test "a missing note, a wrong one, or a slash chord's wrong bass is still refused" {
  (definition, reason) = each(
    ("G 3x0033", "It has no B, which G needs."),
    ("Cdim xx1212", "It sounds A, which isn't a note of Cdim."),
    ("D/F# xx0232", "Its lowest note has to be F♯, or it's another chord."),
  )

  expect problems(open_defined(definition)) == ["Line 1: {reason} This definition is ignored."]
}

test "an m in parentheses calls for a minor third" {
  expect problems(open_defined("C(m9) x3133x")) == []
  expect problems(open_defined("C(m9) x32330"))
    == ["Line 1: It sounds E, which isn't a note of C(m9). This definition is ignored."]
}

test "a second definition of a chord is ignored" {
  tab = open_song(`{define: G 320033} / {define: G 355433} / [G]a`)
  expect diagrams(tab) == ["G: 3 2 0 0 3 3"]
  expect problems(tab)
    == ["Line 2: The song already has a fingering for G. This definition is ignored."]
}

test "Help's examples can be used, and the long one leaves room for the explanations" {
  tab = open_song("[G]a [A]b")
  tab.click("Help")
  examples = tab.texts(css(".notation dt")).filter(example => example.contains("define"))
  expect examples.size == 2 and read_song(examples.join("\n")).problems == []
  (term, meaning) = (css(".notation dt:first-of-type"), css(".notation dd:first-of-type"))
  expect tab.bounding_box(meaning).width > tab.bounding_box(term).width
}
