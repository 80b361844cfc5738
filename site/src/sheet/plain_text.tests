import ../guitar/shape { CapoFret }
import ../music/keys { Signature }
import ./arranging { arrange }
import ./chord_lines { move_into_brackets }
import ./helpers { shown_lines }
import ./lyric { read_runs }
import ./reader { read_song }

fn laid_out(line: Str, columns: Int) -> List<Text> {
  write_rows(lay_out(read_runs(line, 0), columns))
}

expect laid_out("A[G]mazing [C]grace", 72) == [" G      C", "Amazing grace"]
expect laid_out("A[G]mazing [C]grace", 12) == [" G", "Amazing", "C", "grace"]
expect laid_out("[F#m7]go[E]ing", 72) == ["F#m7 E", "go---ing"]
expect laid_out("été 空 [G]la", 72) == ["       G", "été 空 la"]
expect laid_out("[G][C] [D]", 72) == ["G C D"]
expect laid_out("[(Bb)]go[C]ing", 72) == ["(Bb) C", "go---ing"]
expect laid_out("\t[G]la\t[C]la", 72) == [" G  C", " la la"]

table Glyph | text: Str {
  narrow    | "o"
  long      | "through"
  space     | " "
  tab       | "\t"
  accented  | "e\u{301}"
  wide      | "空"
  emoji     | "🎸"
}

table Name | text: Str {
  short    | "G"
  long     | "F#m7b5/C"
  optional | "(Bb)"
  cue      | "N.C."
}

// Each chord is typed before a "*", which stands for its syllable.
type Typed = glyph(Glyph) | chord(Name)
type Columns = Int where 1 <= it <= 72

// The columns that text takes in a fixed-width font, worked out without the unicode library.
fn columns_of(text: Str) -> Int {
  var column = 0
  for letter in text.chars {
    column += match letter {
      '\t' => 8 - column % 8
      '\u{301}' => 0
      '空' | '🎸' => 2
      else => 1
    }
  }

  column
}

// Each name on a line of chords, with its column.
fn names_on(line: Str) -> List<(Text, Int)> {
  var names = List<(Text, Int)>(), column = 0
  for name in line.split(' ') {
    if not name.is_empty() { names.push((name, column)) }
    column += name.size + 1
  }

  names.filter(((name, _)) => Name.all.any(known => known.text == name))
}

fn star_columns(line: Str) -> List<Int> {
  List
    .filled_by(line.size, at => at)
    .filter(at => line[at] == '*')
    .map(at => columns_of(line[..at]))
}

test "at any width, each chord is in its syllable's column, and nothing is lost" (
  typed: List<Typed>,
  columns: Columns,
) {
  var line = "", sung = "", played = List<Text>()
  for part in typed {
    match part {
      :glyph(glyph) => {
        line.add(glyph.text)
        sung.add(glyph.text)
      }
      :chord(name) => {
        line.add("[{name.text}]*")
        sung.add("*")
        played.push(name.text)
      }
    }
  }

  rows = laid_out(line, columns)
  var names = List<Text>(), words = ""
  for index, row in rows {
    found = names_on(row)
    if found.is_empty() {
      words.add(row.replace("-", "") + " ")
    } else {
      expect found.map(name => name.1) == star_columns(rows[index + 1])
      names.append(found.map(name => name.0))
    }
  }

  expect names == played and words.words().list() == sung.words().list()
}

test "the copy wraps at 72 columns, by the widths of the new key's chords" {
  song = read_song("\{key: C}\n" + "[Em]la ".repeat(19))
  expect to_plain_text(song, arrange(song, 2, none)).lines()[3..]
    == ["F#m ".repeat(18).trim(), "la  ".repeat(18).trim(), "F#m", "la"]
}

test "chords that have no words don't stand over the next line's" {
  song = read_song("Intro: [G] [C]\nHello there")
  expect to_plain_text(song, arrange(song, none, none)).lines()[3..]
    == ["Intro:", "G C", "", "Hello there"]
}

test "a cue stands over its words, or among them if its row has no chord" {
  song = read_song("[G]one [*let ring]two [x2]\n[*softly]three [N.C.]four\n[Hm]five\nTag: Solo")
  expect to_plain_text(song, arrange(song, none, none)).lines()[3..] == [
    "G   *let_ring x2",
    "one two",
    "[*softly]three [N.C.]four",
    "Hm",
    "five",
    "",
    "Tag:",
    "[]Solo",
  ]
}

// The last of these wraps, and leaves a chord alone on a row.
table SongLine | text: Str {
  chords       | "[G] [C]"
  words        | "hello there"
  both         | "[Am]la [D]di"
  comment      | "\{c: softly}"
  blank        | ""
  wrapped      | "[Em]la la la la la la la la la la la la la la la la la la la la la la la la [D7]"
}

fn chords_with_letters(song: Song) -> List<(Text, Char?)> {
  var found = List<(Text, Char?)>()
  for line in song.sections.flat_map(section => section.lines) {
    :lyric(runs, _) = line else continue
    found.append(runs.filter_map(run => ((try run.chord()).name(), run.text.trim().chars.first())))
  }

  found
}

test "any song's copy reads back with each chord on the letter that it had, or on none" (
  lines: List<SongLine>,
) {
  song = read_song(lines.map(line => line.text).join("\n"))
  pasted = read_song(move_into_brackets(to_plain_text(song, arrange(song, none, none))))
  expect chords_with_letters(pasted) == chords_with_letters(song)
}

test "no row of a copy comes back as something else" {
  song = read_song(
    each(
      "[*G]one",
      "[G] [C]\n[N.C.]one",
      "[G]Solo",
      "Chorus: [G]one\n\nOutro: Chorus",
      "[G]# 1 hit",
      "[C-7-5-9-13]one",
      "[B]one [|----|]two",
      "[C]B |----|",
    )
  )

  pasted = read_song(move_into_brackets(to_plain_text(song, arrange(song, none, none))))
  expect chords_with_letters(pasted) == chords_with_letters(song)
}

// Whatever may be typed on a line, apart from words that look like a chord line.
table Scrap      | text: Str {
  space          | " "
  tab            | "\t"
  chord          | "[G]"
  long_chord     | "[F#m7b5/C]"
  optional       | "[(Bb)]"
  hyphenated     | "[C-7-5-9-13]"
  cue            | "[*softly]"
  spaced_cue     | "[*let\u{a0}it ring\t]"
  chord_like_cue | "[*Am]"
  bars           | "[| :]"
  silence        | "[N.C.]"
  empty_cue      | "[]"
  heading        | "Chorus"
  lead           | "Tag: "
  hash           | "# "
  braces         | "\{chorus}"
  wide           | "空"
  hebrew         | "שָׁלוֹם"
  row_full       | "la la la la la la la la la la la la la la la la la la la la la la la la "
}

// A none stands for a letter that's different from its neighbours.
type Scraps = List<Scrap?> where it.size <= 6

// Each chord as it's shown, with the letter that it's over.
fn sheet_of(song: Song, arrangement: Arrangement) -> List<(Text, Char?)> {
  var found = List<(Text, Char?)>()
  for runs in shown_lines(song, arrangement) {
    for run in runs {
      some(:chord(chord, is_optional)) = run.bracket?.sign else continue
      found.push(("{chord.name()} {is_optional}", run.text.first_chars(1).trim().chars.first()))
    }
  }

  found
}

test "the copy of any sheet with no problems comes back with each chord over its letter" (
  lines: List<Scraps>,
  signature: Signature?,
  capo: CapoFret?,
) {
  var text = "Chorus: [D]la\n"
  for scraps in lines {
    var line = ""
    for index, scrap in scraps { line.add(scrap?.text else "uvwxyz"[index..index + 1]) }

    if read_song(text + line).problems.is_empty() { text.add("{line}\n") }
  }

  song = read_song(text)
  before = arrange(song, signature, capo)
  pasted = read_song(move_into_brackets(to_plain_text(song, before)))
  after = arrange(pasted, none, none)
  expect sheet_of(pasted, after) == sheet_of(song, before) and pasted.problems.is_empty()
  expect (after.chosen, after.capo) == (before.chosen, before.capo)
}
