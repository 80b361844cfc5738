import ../music/chord { Chord }
import ../music/keys { Signature }
import ../music/note { Note }
import ./arranging { arrange }
import ./helpers { shown_lines }
import ./lyric { Run }
import ./plain_text { to_plain_text }
import ./reader { read_song }

test "each chord goes in front of the letter that was under it" {
  expect move_into_brackets(" G      C\nAmazing grace\n") == "A[G]mazing [C]grace\n"
  expect move_into_brackets("B♭     F\nété 空 la") == "[B♭]été 空 [F]la"
  expect move_into_brackets("\u{a0}G\t\tC\nAmazing grace") == "A[G]mazing [C]grace"
}

test "chords go into words that share their line with a cue or a heading" {
  expect move_into_brackets("G     C\nHello there [x2]") == "[G]Hello [C]there [x2]"
  expect move_into_brackets("        G     C\nChorus: Hello there") == "Chorus: [G]Hello [C]there"
}

test "chords stay out of a heading, and of a line that has its own chords or no words" {
  below = each("Chorus: Hello", "Hello [D]there", "[x2]", "[Second chorus]", "Hello [there")
  expect move_into_brackets("G       C\n{below}") == "[G] [C]\n{below}"
}

test "a chord that's over the middle of a cue goes after it" {
  column = each(4..=7)
  expect move_into_brackets("{" ".repeat(column)}G\nla [x2] di") == "la [x2][G] di"
}

test "chords with no words under them stay in order" {
  expect move_into_brackets("G     C  D\nla") == "[G]la [C] [D]"
  expect move_into_brackets("G | C x2\nD\nChorus:") == "[G] [|] [C] [x2]\n[D]\nChorus:"
}

test "a heading's chords join neither the words below nor the chords above" {
  expect move_into_brackets("D\n[Solo] |: G (C) :|\nla") == "[D]\n[Solo] [|:] [G] [(C)] [:|]\nla"
}

test "a heading with words after it, or with no chord, is left alone" {
  text = each("Chorus: A day", "[Solo] Am I blue", "Intro: | x2", "Intro: [G] C", "Bridge A")
  expect not has_chord_lines(text) and move_into_brackets(text) == text
}

test "ordinary lyrics are left alone" {
  text = each("A day in the life\nAm I blue", "[G] [C]\nla", "---\nla", "")
  expect not has_chord_lines(text) and move_into_brackets(text) == text
}

test "words stay on the sheet, even if trimming them would make a note" {
  song = read_song(move_into_brackets("     G\n # 1 hit"))
  expect song.brackets().size == 1 and song.problems.is_empty()
}

test "chords never go into a directive" {
  expect move_into_brackets("     G\n\{whispered}\u{a0}") == "[G]\n\{whispered}\u{a0}"
}

test "chords go past definitions into their words" {
  definitions = "\{define: G 320033}\n\{define: C2}"
  expect move_into_brackets("G   C\n{definitions}\none two") == "{definitions}\n[G]one [C]two"
  below = each("", "\n", "\nChorus:", "\n[D]la")
  expect move_into_brackets("G   C\n{definitions}{below}") == "[G] [C]\n{definitions}{below}"
}

table Suffix      | text: Str {
  major           | ""
  minor           | "m"
  half_diminished | "m7(b5)"
}

table Cue    | text: Str {
  bar        | "|"
  repeat_bar | ":|"
  count      | "(x2)"
  silence    | "N.C."
}

table Gap    | text: Str {
  space      | " "
  wide       | "      "
  tab        | "\t"
  unbreaking | "\u{a0}"
}

table Lyric  | text: Str {
  short      | "la"
  chord_like | "Am I blue"
  indented   | "  A été 空 day"
}

table Lead | text: Str {
  nothing  | ""
  colon    | "Intro:"
  numbered | " verse 2 x2:"
  square   | "[Solo]"
  both     | "[Outro]:"
}

data PastedChord { root: Note, suffix: Suffix, bass: Note?, is_optional: Bool }
type PastedSign = chord(PastedChord) | cue(Cue)
type Signs = List<PastedSign> where it.size <= 3

type PastedLine =
  | lyric(Lyric)
  | chords(lead: Lead, gap: Gap, before: Signs, chord: PastedChord, after: Signs)

fn PastedSign.text(self) -> Text {
  match self {
    :cue(cue) => cue.text
    :chord(chord) => {
      name = Chord { root: chord.root, suffix: chord.suffix.text, bass: chord.bass }.name()
      if chord.is_optional { "({name})" } else { name }
    }
  }
}

fn PastedLine.signs(self) -> List<PastedSign> {
  :chords(_, _, before, chord, after) = self else return []
  before + [PastedSign.chord(chord)] + after
}

fn PastedLine.text(self) -> Text {
  match self {
    :lyric(lyric) => lyric.text
    :chords(lead, gap, _, _, _) => lead.text + @signs().map(sign => gap.text + sign.text()).join("")
  }
}

// What a sign tells the band to do, however it's spelled.
type Played = chord(root: Int, bass: Int, is_optional: Bool) | cue(Text)

fn PastedSign.raised(self, semitones: Int) -> Played {
  match self {
    :cue(cue) => :cue(cue.text)
    :chord(chord) => :chord(
      (chord.root.pitch() + semitones).floor_mod(12),
      ((chord.bass else chord.root).pitch() + semitones).floor_mod(12),
      chord.is_optional,
    )
  }
}

fn played(run: Run) -> Played? {
  name = (try run.bracket).sign.name()
  chord = run.chord() else return :cue(name)
  :chord(chord.root.pitch(), chord.lowest().pitch(), name.starts_with("("))
}

test "a pasted song keeps its words and chords in order, and all its chords move together" (
  pasted: List<PastedLine>,
  signature: Signature,
) {
  text = "\{key: C}\n" + pasted.map(line => line.text()).join("\n")
  signs = pasted.flat_map(line => line.signs())
  moved = move_into_brackets(text)
  song = read_song(moved)
  arrangement = arrange(song, signature, none)
  var shown = List<Played>(), words = ""
  for runs in shown_lines(song, arrangement) {
    shown.append(runs.filter_map(played))
    words.add(runs.map(run => run.text).join("") + " ")
  }

  // Each sharp in the signature is a fifth above C.
  expect shown == signs.map(sign => sign.raised(7 * signature))
  lyrics = pasted.filter(line => line is :lyric(_)).map(line => line.text()).join(" ")
  expect words.words().list() == lyrics.words().list()
  expect song.problems.is_empty()
  expect has_chord_lines(text) == not signs.is_empty() and not has_chord_lines(moved)
}

// These are what the reader tells one kind of line from another by.
table Stroke | text: Str {
  word       | "la"
  hash       | "#"
  open       | "\{"
  close      | "}"
  colon      | ":"
  space      | " "
  tab        | "\t"
  unbreaking | "\u{a0}"
}

fn letters_shown(text: Str) -> Text {
  var shown = ""
  for line in read_song(text).sections.flat_map(section => section.lines) {
    if line is :lyric(runs, _) { shown.add(runs.map(run => run.text).join("")) }
  }

  shown.replace("\u{a0}", "").words().list().join("")
}

test "whatever is under a chord, brackets lose neither it nor the chord" {
  var lines: List<Text> = [""]
  for _ in 0..4 {
    lines = lines.flat_map(line => Stroke.all.map(stroke => line + stroke.text))
    for text in lines.flat_map(line => [0, 2, 20].map(column => "{" ".repeat(column)}G\n{line}")) {
      moved = move_into_brackets(text)
      expect (text, "G" + letters_shown(moved)) == (text, letters_shown(text))
      expect read_song(moved).brackets().size == 1
    }
  }
}

table Glyph | text: Str      | columns: Int {
  narrow    | "o"            | 1
  space     | " "            | 1
  accented  | "e\u{301}"     | 1
  wide      | "空"           | 2
  joined    | "👩\u{200d}🎤" | 2
}

// A chord may begin over either half of a wide letter.
type Above = nothing | at_start | at_end

test "any chord goes just before the letter that's under its first column" (
  lead: Lead,
  letters: List<(Cue?, Glyph, Above)>,
) {
  var chords = "", lyric = "{lead.text}o", expected = copy lyric, column = Int(lyric.size)
  for index, (cue, glyph, above) in letters {
    bracketed = cue.map(sign => "[{sign.text}]") else ""
    lyric.add(bracketed)
    expected.add(bracketed)
    column += bracketed.size
    start = if above is :at_end { column + glyph.columns - 1 } else { column }
    if above is not :nothing and start > chords.size {
      name = ["G", "Am", "(D7)"][index % 3]
      chords = chords.pad_end(start) + name
      expected.add("[{name}]")
    }

    lyric.add(glyph.text)
    expected.add(glyph.text)
    column += glyph.columns
  }

  expect move_into_brackets("{chords.pad_end(column + 5)}C\n{lyric}o")
    == "{expected}o [C]".trim_start()
}

table Spaced | text: Str {
  blank      | "  "
  chorus     | " Chorus 2: "
  square     | " [Verse 1] "
  repeat     | "Chorus: x2 "
  intro      | "Intro 2: G C "
  sung       | " [Verse 2] é [D]la "
  fence      | " \{soc: Chorus 2} "
  unfence    | "\{ eoc } "
  song_key   | "\{key: E minor} "
  capo       | "Capo 2 "
  chords     | " G  C "
  words      | "la la "
}

// What the sheet says, apart from the kind of each space.
fn sheet_of(text: Str) -> (Text, Size) {
  song = read_song(text)
  (
    to_plain_text(song, arrange(song, none, none))
      .replace("\u{a0}", " ")
      .lines()
      .map(line => line.trim_end())
      .join("\n"),
    song.problems.size,
  )
}

test "a pasted song is read in the same way, whichever of its spaces are non-breaking" (
  lines: List<(Spaced, u8)>,
) {
  var plain = "", pasted = ""
  for (line, bits) in lines {
    plain.add("{line.text}\n")
    for index, part in line.text.split(' ').list() {
      if index > 0 {
        pasted.add(if (bits >> index) % 2 == 1 { "\u{a0}" } else { " " })
      }

      pasted.add(part)
    }

    pasted.add("\n")
  }

  expect sheet_of(pasted) == sheet_of(plain)
  expect sheet_of(move_into_brackets(pasted)) == sheet_of(move_into_brackets(plain))
}

type Fret = Int where 0 <= it <= 13
type Frets = List<Fret?> where it.size <= 8

test "whatever its string and frets, a word with four hyphens is left as it was typed" (
  string: Note,
  frets: Frets,
  margin: Gap?,
) {
  word = string.name() + frets.map(fret => "-{fret.map(number => "{number}") else ""}").join("")
  line = "{margin?.text else ""}{word}{margin?.text else ""}"
  if frets.size >= 4 {
    expect not has_chord_lines(line) and move_into_brackets(line) == line
  } else {
    expect has_chord_lines(line) == (Chord.parse(word) is not none)
  }
}

table Rail | text: Str {
  nothing  | ""
  bar      | "|"
  repeat   | "|:"
}

test "tablature is read in the same way, with or without spaces after its string's name" (
  string: Note,
  gap: Gap,
  rail: Rail,
  frets: Frets,
  margin: Gap?,
) {
  staff = rail.text + frets.map(fret => "-{fret.map(number => "{number}") else ""}").join("")
  edge = margin?.text else ""
  for between in ["", gap.text] {
    line = "{edge}{string.name()}{between}{staff}----{rail.text}{edge}"
    text = "{line}\n{line}\nla la"
    expect not has_chord_lines(text) and move_into_brackets(text) == text
  }
}

test "a line of chords may still have hyphens" {
  expect has_chord_lines(
    each(
      "G | C | D |",
      "G--- C---",
      "G - - - -",
      "G |---|",
      "Am |----|",
      "G C |----|",
      "Intro: G ----",
    )
  )
}
