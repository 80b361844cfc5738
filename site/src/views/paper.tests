import test_tabs { css }
import ../helpers { chords, open_with }

with test_tabs

test "each chord is drawn with its syllable" {
  tab = open_with("\{title: Grace}\nA[G]mazing [D/F#]grace, how")
  expect tab.texts(css("h1")) == ["Grace"]
  expect chords(tab) == "G D/F♯"
  expect tab.texts(css(".chord + .syllable")) == ["mazing", "grace,"]
}

test "a chorus that's typed once is drawn wherever it's named" {
  tab = open_with("Chorus:\n[C]la\n\nVerse:\n[G]di\n\nChorus:")
  expect chords(tab) == "C G C"
  expect tab.texts(css(".chorus h2")) == ["Chorus", "Chorus again"]
}

test "each repeat is drawn with its own chorus's words" {
  tab = open_with("Chorus:\n[C]one\n\nChorus 2:\n[G]two\n\nChorus:\n\nchorus 2 x2")
  expect tab.texts(css(".syllable")) == ["one", "two", "one", "two"]
}

test "an empty sheet says what to type" {
  tab = open_with(" ")
  expect tab.texts(css("h1")) == ["Untitled song"]
  expect tab.has_text(css(".paper"), "Type some lyrics")
}

const awkward_song = """
  [Cmaj7]I [F#m7b5]a[Bbsus4]m [G]on[D/F#][Em7] my way to the [A7sus4]fair, and [C]back again
  Su[C]percali[Gmaj7/B]fragi[Am7]listicexpi[Fmaj7]ali[G7sus4]dociousandthensomemoreletters
  [Am]さくらさくら[Dm]やよいの空は[E7]見わたす限り [C] [G] [Am] [F] [Cadd9][Gsus4]
  """

test "at any width, a chord sits on its syllable and clear of every other" {
  set_time_limit(120s)
  tab = open_with(awkward_song)
  if each(false, true) {
    tab.click("Rehearse")
    tab.type("Text size", "44")
  }

  for width in [260, 320, 390, 480, 600, 700, 760, 1000, 1100, 1280, 1900] {
    tab.resize(width, 900)
    names = tab.bounding_boxes(css(".chord"))
    syllables = tab.bounding_boxes(css(".chord + .syllable"))
    expect names.size == 22 and syllables.size == 22
    expect not tab.overflows_horizontally(css(".lyric"))
    for i, name in names {
      expect (name.x - syllables[i].x).abs() < 0.5
      expect (name.y + name.height - syllables[i].y).abs() < 0.5
      with_gap = test_tabs.BoundingBox { ..name, width: name.width + 4.0 }
      expect not names[i + 1..].any(later => later.overlaps(with_gap))
    }
  }
}
