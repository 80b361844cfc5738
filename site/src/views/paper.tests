import test_tabs { BrowserTab, css }
import ../helpers { chords, copy_of, open_with, problems, source }
import ../songbook { samples }

with test_tabs

test "each chord is drawn with its syllable" {
  tab = open_with("\{title: Grace}\nA[G]mazing [D/F#]grace, how")
  expect tab.texts(css("h1")) == ["Grace"]
  expect chords(tab) == "G D/F♯"
  expect tab.texts(css(".chord + .syllable")) == ["mazing", "grace,"]
}

test "a chorus that's typed once is drawn wherever it's named" {
  tab = open_with("Chorus:\n[C]la\n\nVerse:\n[G]di\n\nChorus:")
  expect chords(tab) == "C G C"
  expect tab.texts(css(".chorus h2")) == ["Chorus", "Chorus again"]
}

test "each repeat is drawn with its own chorus's words" {
  tab = open_with("Chorus:\n[C]one\n\nChorus 2:\n[G]two\n\nChorus:\n\nchorus 2 x2")
  expect tab.texts(css(".syllable")) == ["one", "two", "one", "two"]
}

test "in a chart with a blank line under every heading, a second chorus has just its own words" {
  rest = "[G]one\n\n[Chorus]\n\n[D]two\n\n[Chorus]"
  tab = open_with("[Chorus]\n\n{rest}")
  expect tab.texts(css(".song-section h2")) == ["Chorus", "Chorus", "Chorus again"]
  expect chords(tab) == "G D D"
  tab.type(source, "[Chorus]\n{rest}")
  expect chords(tab) == "G G D G"
}

test "a heading just above a directive of its own kind is that section's label" {
  tab = open_with("""
    Chorus:
    \{soc}
    [G]old
    \{eoc}
    Chorus 2:
    \{soc}
    [D]new
    \{eoc}
    Chorus:
    \{sov}
    [C]end
    \{eov}
    """)

  expect tab.texts(css(".song-section h2")) == ["Chorus", "Chorus 2", "Chorus again", "Verse"]
  expect chords(tab) == "G D G C" and problems(tab) == []
}

test "a heading just under a directive is its label, and no earlier chorus is drawn above it" {
  tab = open_with("\{soc}\n[G]one\n\{eoc}\n\n[C]verse\n\n\{soc}\nChorus 2:\n[D]two\n\{eoc}")
  expect chords(tab) == "G C D" and tab.count(css(".song-section")) == 3
  expect tab.texts(css(".song-section h2")) == ["Chorus", "Chorus 2"]
}

test "a chorus that's labelled under its directive is repeated whole" {
  tab = open_with("\{soc}\nChorus:\n[G]one\n\n[C]two\n\{eoc}\n\n[D]verse\n\n\{chorus}")
  expect chords(tab) == "G C D G C" and tab.count(css(".song-section")) == 3
  expect problems(tab) == []
}

test "an empty sheet says what to type" {
  tab = open_with(" ")
  expect tab.texts(css("h1")) == ["Untitled song"]
  expect tab.has_text(css(".paper"), "Type some lyrics")
}

test "a Hebrew line runs from the right, with each chord at its syllable's first letter" {
  tab = open_with("[Am]הבה נגי[E]לה")
  [first, second, third] = tab.bounding_boxes(css(".syllable")) else panic("not three syllables")
  expect first.x > second.x > third.x
  name = tab.bounding_box(css(".chord", text: "Am"))
  expect (name.x + name.width - first.x - first.width).abs() < 0.5
}

test "a Hebrew phrase in an English line runs from the right" {
  tab = open_with("[G]We sing [C]שלום [D]עליכם tonight")
  [sing, first, second, tonight] = ["sing", "שלום", "עליכם", "tonight"].map(
    word => tab.bounding_box(css(".syllable", text: word))
  ) else panic("not four words")
  expect sing.x < second.x < first.x < tonight.x
  for (chord, word) in [("C", first), ("D", second)] {
    name = tab.bounding_box(css(".chord", text: chord))
    expect (name.x + name.width - word.x - word.width).abs() < 0.5
  }
}

test "an Arabic word stays joined across a chord, and the text and the copy gain nothing" {
  text = "[Am]حبي[Dm]بي\nحبيبي\nالع[Am]ين\nنو[Am]ر"
  tab = open_with(text)
  syllables = tab.texts(css(".syllable")).map(syllable => syllable.replace("\u{200d}", "+"))
  expect syllables == ["حبي+", "+بي", "حبيبي", "الع+", "+ين", "نو", "ر"]
  expect copy_of(tab).ends_with("\nAm Dm\nحبيبي\nحبيبي\n   Am\nالعين\n  Am\nنور\n")
  expect tab.value(source) == text
}

test "a chord just after a phrase is clear of the phrase's first one" {
  tab = open_with("Oh [C]שלום[D] you")
  [first, next] = tab.bounding_boxes(css(".chord")) else panic("not two chords")
  expect next.x > first.x + first.width + 4.0
}

const awkward_song = """
  [Cmaj7]I [F#m7b5]a[Bbsus4]m [G]on[D/F#][Em7] my way to the [A7sus4]fair, and [C]back again
  Su[C]percali[Gmaj7/B]fragi[Am7]listicexpi[Fmaj7]ali[G7sus4]dociousandthensomemoreletters
  [Am]さくらさくら[Dm]やよいの空は[E7]見わたす限り [C] [G] [Am] [F] [Cadd9][Gsus4]
  """

const hebrew_song = """
  [Am]הבה נגילה [E7]הבה נגי[F#m7b5]לה [(G/B)]ו[Cadd9]נשמחה, הבה נרננה [Dm]ונשמחה [x2]
  """

type Direction = from_left | from_right

// A song that runs from the right is measured in a mirror.
fn boxes(
  tab: BrowserTab,
  selector: Str,
  width: Int,
  direction: Direction,
) -> List<test_tabs.BoundingBox> {
  found = tab.bounding_boxes(css(selector))
  if direction is :from_left { return found }
  found.map(box => test_tabs.BoundingBox { ..box, x: F64(width) - box.x - box.width })
}

fn expect_chords_in_place(tab: BrowserTab, count: Int, width: Int, direction: Direction) {
  names = boxes(tab, ".chord", width, direction)
  syllables = boxes(tab, ".chord + .syllable", width, direction)
  words = boxes(tab, ".syllable", width, direction)
  for i in 1..words.size {
    before = words[i - 1]
    expect words[i].x > before.x + before.width - 0.5 or words[i].y > before.y
  }

  expect names.size == count and syllables.size == count
  expect not tab.overflows_horizontally(css(".lyric, .chord"))
  for i, name in names {
    expect (name.x - syllables[i].x).abs() < 0.5
    expect (name.y + name.height - syllables[i].y).abs() < 0.5
    expect name.x >= 0.0 and name.x + name.width <= F64(width)
    with_gap = test_tabs.BoundingBox { ..name, width: name.width + 4.0 }
    expect not names[i + 1..].any(later => later.overlaps(with_gap))
    expect not words.any(word => word.overlaps(name))
  }
}

test "at any width, a chord sits on its syllable and clear of every other" {
  set_time_limit(120s)
  tab = open_with(awkward_song)
  if each(false, true) {
    tab.click("Rehearse")
    tab.type("Text size", "44")
  }

  for width in [260, 320, 390, 480, 600, 700, 760, 1000, 1100, 1280, 1900] {
    tab.resize(width, 900)
    expect_chords_in_place(tab, 22, width, :from_left)
  }
}

test "the later rows of a wrapped line are indented, and its first row isn't" {
  set_time_limit(120s)
  (line, direction) = each(
    ("[G]I " + "sing [C]on ".repeat(12), Direction.from_left),
    ("[Am]さくら".repeat(20), Direction.from_left),
    ("[Am]הבה נגילה ".repeat(12), Direction.from_right),
  )

  tab = open_with("{line}\n{line}")
  tab.resize(320, 900)
  margin = boxes(tab, ".song-section", 320, direction)[0].x
  for number in 0..2 {
    syllables = boxes(tab, ".lyric[data-line='{number}'] .syllable", 320, direction)
    expect (syllables[0].x - margin).abs() < 0.5 and syllables.any(box => box.y > syllables[0].y)
    for i in 1..syllables.size {
      (before, box) = (syllables[i - 1], syllables[i])
      start = if box.y > before.y { margin + 18.0 } else { before.x + before.width }
      expect (box.x - start).abs() < 0.5
    }
  }
}

// A repeat, cues, optional and mistyped chords, a tab, an indent, and a cue that's wider than a
// phone.
const cluttered_song = """
  Chorus: [(Am7)]i[(D7/F#)]l[G]l, [N.C.]oh\t[Hm]no [x2]
      [C]🎸é[Cadd9]🎸 [*hold this until the singer has come back in]and [F]then[|][G7]

  Chorus:
  """

// Each song, with the number of signs on its sheet.
fn songs_to_measure() -> List<(Text, Int, Direction)> {
  [
    (awkward_song, 22, :from_left),
    (cluttered_song, 24, :from_left),
    (samples.songs[0].text, 60, :from_left),
    (hebrew_song, 7, :from_right),
  ]
}

test "in every key, a chord keeps its syllable as its name grows or shrinks" {
  set_time_limit(120s)
  (text, count, direction) = each(songs_to_measure())
  tab = open_with(text)
  first_letters = letters_under_chords(tab)
  var sheets = Set<Text>()
  for _ in 0..12 {
    tab.click("Up a semitone")
    sheets.add(chords(tab))
    expect letters_under_chords(tab) == first_letters
    for width in [300, 1280] {
      tab.resize(width, 900)
      expect_chords_in_place(tab, count, width, direction)
    }
  }

  expect sheets.size == 12
}

fn letters_under_chords(tab: BrowserTab) -> List<Char?> {
  tab.texts(css(".chord + .syllable")).map(syllable => syllable.chars.first())
}

test "in print, a chord sits on its syllable and stays on the paper" {
  set_time_limit(120s)
  (text, count, direction) = each(songs_to_measure())
  tab = open_with(text)
  tab.click(css("button[data-fret='4']"))
  if each(false, true) {
    tab.click("Rehearse")
    tab.type("Text size", "44")
  }

  tab.set_printing(true)

  // What's inside the margins of A6, A5, A4, Letter, and A4 on its side.
  for width in [320, 483, 718, 740, 1047] {
    tab.resize(width, 900)
    expect_chords_in_place(tab, count, width, direction)
  }
}

// Each way that four words can run, as two syllables each.
fn mixed_lines() -> List<List<Direction>> {
  List.filled_by(16, bits => List.filled_by(8, at => {
    if (bits >> (at / 2)) % 2 == 0 { Direction.from_left } else { Direction.from_right }
  }))
}

fn mixed_text(line: [Direction], gap: Str) -> Text {
  var text = ""
  for at, direction in line {
    syllable = if direction is :from_left { "lala" } else { "שלום" }
    text.add(if at % 2 == 0 { "[F#m7b5]{syllable}" } else { "[G]{syllable}{gap}" })
  }

  text
}

fn start_of(box: test_tabs.BoundingBox, direction: Direction) -> F64 {
  if direction is :from_left { box.x } else { box.x + box.width }
}

test "however a line mixes directions, it reads in order, with each chord at its first letter" {
  set_time_limit(120s)
  gap = each(" ", ", ", "")
  tab = open_with(mixed_lines().map(line => mixed_text(line, gap)).join("\n"))
  for width in [260, 390, 480, 1280] {
    tab.resize(width, 900)
    expect not tab.overflows_horizontally(css(".lyric, .chord"))
    all_names = tab.bounding_boxes(css(".chord"))
    all_syllables = tab.bounding_boxes(css(".chord + .syllable"))
    for number, line in mixed_lines() {
      (names, syllables) = (all_names[8 * number..], all_syllables[8 * number..])
      for i, direction in line {
        (name, syllable) = (names[i], syllables[i])
        expect (start_of(name, direction) - start_of(syllable, direction)).abs() < 0.5
        expect (name.y + name.height - syllable.y).abs() < 0.5
        with_gaps = test_tabs.BoundingBox { ..name, x: name.x - 4.0, width: name.width + 8.0 }
        for j in i + 1..line.size {
          is_one_phrase = line[i..=j].all(other => other == direction)
          reading = if is_one_phrase { direction } else { line[0] }
          expect not names[j].overlaps(with_gaps)
          if (syllables[j].y - syllable.y).abs() < 5.0 {
            expect (syllables[j].x > syllable.x) == (reading is :from_left)
          } else {
            expect syllables[j].y > syllable.y
          }
        }
      }
    }
  }
}
