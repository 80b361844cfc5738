import ../guitar/shape { CapoFret }
import ../music/chord { Chord }
import ../music/keys { Signature, SongKey }
import ../music/note { Note }
import ./arranging { arrange }
import ./chord_lines { move_into_brackets }
import ./plain_text { to_plain_text }
import ./playing { play, played_chords }

fn heard_pitches(text: Str, signature: Signature?, capo: CapoFret?) -> List<(Int, Int)> {
  read = read_song(text)
  arrangement = arrange(read, signature, capo)
  heard = played_chords(play(read)).map(chord => arrangement.heard(chord))
  heard.map(chord => (Int(chord.root.pitch()), Int(chord.lowest().pitch())))
}

test "the rewritten text sounds as the arrangement did" (
  notes: [(Note, Note?)],
  signature: Signature,
  capo: CapoFret,
) {
  text = notes.map(((root, bass)) => "[{Chord { root, bass }.name()}]é").join(" ")
  rewritten = write_arrangement(text, arrange(read_song(text), signature, capo))
  expect heard_pitches(rewritten, none, none) == heard_pitches(text, signature, capo)
  expect read_song(rewritten).given_capo == capo
}

test "a key or capo line that the sheet doesn't obey is kept" {
  line = each(
    "Capo 9",
    `{capo: 2 on the record, 4 live}`,
    `{key: G mixolydian}`,
    "Key change: Bb, with G shapes",
  )
  text = "\{key: G}\n[G]a\n{line}\n[C]b"
  expect write_arrangement(text, arrange(read_song(text), 3, none))
    == "\{key: A}\n[A]a\n{line}\n[D]b"
}

test "a change is rewritten in its place, and so are the chords below it" {
  line =
    each("Key: A", "Key of A major", `{key: A}`, "Key change: A", "Key change: A, with A shapes")
  text = "\{key: G}\nChorus: [G]a\n{line}\n[A]b\nChorus:"
  expect write_arrangement(text, arrange(read_song(text), 0, 2))
    == "\{key: Bb}\n\{capo: 2}\nChorus: [Bb]a\n\{key: C}\n[C]b\nChorus:"
}

test "an ignored line that the new text would obey is made a note" {
  (top, line) =
    each(("Capo 2, with G shapes", "Key: D"), ("Key: G", "Key change: B, with G shapes"))
  text = "{top}\n[G]a\n{line}\n[C]b"
  expect lines_with_problems(text) == [line]
  expect write_arrangement(text, arrange(read_song(text), 5, 4))
    == "\{key: G}\n\{capo: 4}\n[G]a\n# {line}\n[C]b"
}

test "a choice of key only survives a rewrite if the new text can't give it" {
  (text, choice, capo, kept): (Str, Signature?, CapoFret, Signature?) = each(
    ("[G]a", 3, 2, none),
    ("[G]a", 6, 4, none),
    ("[G]a", -6, 0, none),
    ("[G]a", -6, 4, -6),
    ("Key: Gb\nCapo 4\n[D]a [G]b", none, 2, -6),
    ("la", 3, 2, 3),
    ("la", none, 2, none),
  )

  song = read_song(text)
  expect choice_after_rewrite(song, arrange(song, choice, capo), choice) == kept
}

table Capitals | capo: Str | key_word: Str {
  lower        | "capo"    | "key"
  first        | "Capo"    | "Key"
  upper        | "CAPO"    | "KEY"
}

table Gap    | text: Str {
  space      | " "
  wide       | " \t "
  unbreaking | "\u{a0}"
}

table Other | text: Str {
  blank     | ""
  title     | "\{t: T}"
  heading   | "Chorus:"
  chords    | "G  Em"
  words     | "la la"
  lyric     | "[D]la [(Bm)]la"
}

table Link | text: Str {
  nothing  | ""
  colon    | ":"
  on       | " on"
  both     | ": on"
}

fn ordinal(number: Size) -> Text {
  ending = match number % 10 {
    1 if number % 100 != 11 => "st"
    2 if number % 100 != 12 => "nd"
    3 if number % 100 != 13 => "rd"
    else => "th"
  }

  "{number}{ending}"
}

fn styled(words: Str, capitals: Capitals, gap: Gap) -> Text {
  spaced = words.replace(" ", gap.text)
  if capitals is :upper { spaced.upper_ascii() } else { spaced }
}

type Setting =
  | capo(fret: CapoFret, has_colon: Bool)
  | any_capo(Int)
  | nth_fret(Size, Link)
  | song_key(named: SongKey, is_full: Bool, has_colon: Bool)

type TypedLine = other(Other) | setting(Setting, Capitals, Gap, is_padded: Bool)

// The line without braces, and with them. A key in braces is lowered by this many semitones.
fn TypedLine.both_ways(self, lowering: Int = 0) -> (Text, Text) {
  match self {
    :other(other) => (other.text, other.text)
    :setting(setting, capitals, gap, is_padded) => {
      (word, value) = match setting {
        :capo(fret, has_colon) => (capitals.capo + if has_colon { ":" } else { "" }, "{fret}")
        :any_capo(number) => ("{capitals.capo}", "{number}")
        :nth_fret(number, link) => (
          styled(capitals.capo + link.text, capitals, gap),
          styled("{ordinal(number)} fret", capitals, gap),
        )
        :song_key(named, is_full, has_colon) => (
          styled(capitals.key_word + if has_colon { ":" } else { " of" }, capitals, gap),
          if is_full { named.full_name() } else { named.name() },
        )
      }

      padding = if is_padded { gap.text } else { "" }
      braced = match setting {
        :nth_fret(number, _) => "capo: {number}"
        :song_key(named, _, has_colon) if lowering > 0 or not has_colon =>
          "key: {named.moved(-lowering).name()}"
        else => "{word} {value}"
      }

      ("{padding}{word}{gap.text}{value}{padding}", "\{{braced}}")
    }
  }
}

// The sheet, the problems and the rewritten text, once any chord lines are in brackets.
fn outcome(lines: [Text], signature: Signature?, capo: CapoFret?) -> (Text, List<Text>, Text) {
  text = move_into_brackets(lines.join("\n"))
  read = read_song(text)
  arrangement = arrange(read, signature, capo)
  problems = read.problems.map(problem => "{problem.span.line}: {problem.message}")

  // A line that's ignored keeps its own wording.
  rewritten = write_arrangement(text, arrangement)
  var new_lines = lines_of(rewritten)
  for problem in read_song(rewritten).problems {
    number = problem.span.line
    if kind_of(new_lines[number]) is :directive(:song_key(_) | :capo(_)) {
      new_lines[number] = "ignored"
    }
  }

  (to_plain_text(read, arrangement), problems, new_lines.join("\n"))
}

test "a key or a capo without braces means what one with them does, wherever it stands" (
  typed: List<TypedLine>,
  signature: Signature?,
  capo: CapoFret?,
) {
  bare = typed.map(line => line.both_ways().0)

  // Braces can't name the key that's heard, so there the shapes' key is typed, and the other is
  // chosen. It's arranging.tests that checks which of the two a line names.
  read = read_song(move_into_brackets(bare.join("\n")))
  heard = if read.is_key_sounding { read.given_key } else { none }
  lowering = if heard is none { 0 } else { read.given_capo }
  braced = typed.map(line => line.both_ways(lowering: lowering).1)
  expect outcome(bare, signature, capo) == outcome(braced, signature else heard?.signature, capo)
}

fn lines_with_problems(text: Str) -> List<Text> {
  read_song(text).problems.map(problem => lines_of(text)[problem.span.line])
}

test "a line that was ignored is still there after rewriting, and is still ignored" (
  typed: List<TypedLine>,
  signature: Signature?,
  capo: CapoFret?,
) {
  text = typed.map(line => line.both_ways().0).join("\n")
  before = arrange(read_song(text), signature, capo)
  rewritten = write_arrangement(text, before)
  expect lines_with_problems(rewritten) == lines_with_problems(text)
  after = arrange(read_song(rewritten), none, none)
  has_key = read_song(text).has_key()
  expect after.capo == before.capo and read_song(rewritten).has_key() == has_key
  if has_key { expect after.shape_key() == before.shape_key() }
}

// What may be typed on a line, and what it should be once the song has gone from G to A.
table Scrap | in_g: Str     | in_a: Str {
  word      | "Am é🎸"      | "Am é🎸"
  spaces    | " \t\u{a0} "  | " \t\u{a0} "
  mark      | "\u{feff}"    | "\u{feff}"
  chord     | "[G]"         | "[A]"
  longer    | "[Em7]"       | "[F#m7]"
  shorter   | "[ B♭/F ]"    | "[C/G]"
  optional  | "[(C)]"       | "[(D)]"
  cue       | "[*G softly]" | "[*G softly]"
  mistake   | "[Hm]"        | "[Hm]"
  unclosed  | "[G [D]"      | "[G [E]"
  unopened  | "G]"          | "G]"
}

// What stands around the scraps of a line, and whether they're then on the sheet as a lyric.
table Frame | before: Str    | after: Str | is_sung: Bool {
  bare      | ""             | ""         | true
  heading   | " Chorus: "    | ""         | true
  square    | "[Solo]"       | " "        | true
  note      | "# To do: "    | ""         | false
  comment   | "\{c: "        | "}"        | false
  unknown   | "\{colour: "   | "}"        | false
  define    | "\{define: "   | "}"        | false
  bad_key   | "\{key: G or " | "}"        | false
}

test "rewriting changes nothing but the chords, the key and the capo" (
  lines: List<(Frame, List<Scrap>)>,
  place: Size,
) {
  var typed = List<Text>(), expected: List<Text> = [`{key: A}`, `{capo: 3}`]
  for (frame, scraps) in lines {
    (in_g, in_a) =
      (scraps.map(scrap => scrap.in_g).join(""), scraps.map(scrap => scrap.in_a).join(""))
    typed.push(frame.before + in_g + frame.after)
    expected.push(frame.before + (if frame.is_sung { in_a } else { in_g }) + frame.after)
  }

  typed.insert(place % (typed.size + 1), "Capo 1\n\{key: G}")
  text = typed.join("\n")
  expect write_arrangement(text, arrange(read_song(text), 0, 3)) == expected.join("\n")
}

// Lines whose order decides which headings are repeats, and which settings are obeyed.
table Row     | text: Str {
  blank       | ""
  heading     | "Chorus:"
  fence       | "\{soc}"
  fence_end   | "\{eoc}"
  repeat      | "\{chorus}"
  lyric       | "[G]la [Em]la"
  words       | "la"
  comment     | "\{c: up}"
  note        | "# Later"
  braced_key  | "\{key: G}"
  bare_key    | "Key of A"
  bad_key     | "\{key: H}"
  change      | "Key change: C"
  with_shapes | "Key change: D, with C shapes"
  capo        | "Capo 2"
  capo_shapes | "Capo 2, with G shapes"
  bad_capo    | "Capo 9"
  definition  | "\{define: G 320033}"
}

fn is_cut_short(song: Song) -> Bool {
  song.problems.any(problem => problem.message.ends_with("since the sheet is too long."))
}

fn expect_same_sheet(text: Str, signature: Signature?, capo: CapoFret?) {
  song = read_song(text)
  before = arrange(song, signature, capo)
  new_text = write_arrangement(text, before)
  rewritten = read_song(new_text)
  if has_same_repeats(new_text, song) {
    after = arrange(rewritten, before.chosen.signature, none)
    expect to_plain_text(rewritten, after) == to_plain_text(song, before)
  } else {
    // The page refuses this rewrite, which it may only have to at the limit on repeats.
    expect is_cut_short(song) or is_cut_short(rewritten)
  }
}

test "rewriting keeps the sheet, whatever stands under its headings" (
  sections: List<List<Row>>,
  signature: Signature?,
  capo: CapoFret?,
) {
  text = sections.map(rows => "Chorus:\n" + rows.map(row => "{row.text}\n").join("")).join("")
  expect_same_sheet("{text}Outro: [C]la", signature, capo)
}

test "rewriting keeps the sheet, with any two lines between a heading and what's under it" {
  rows = "{each(Row.all).text}\n{each(Row.all).text}"
  text = each(
    "Chorus:\n[G]a\nChorus:\n{rows}\n\{soc}\n[C]b",
    "Chorus:\n\n[G]a\nChorus:\n{rows}\n\n[C]b",
    "Chorus:\n\n[G]a\nChorus:\n\n{rows}\n[C]b",
    "Chorus:\n{rows}\n\n[G]a\nChorus:\n\n[C]b",
  )

  expect_same_sheet(text, 5, 4)
}

test "longer names can bring the repeats to their limit sooner" {
  text = "\{key: G}\nChorus:\n" + "[G]la la\n".repeat(300) + "Chorus:\n".repeat(38)
  song = read_song(text)
  expect has_same_repeats(write_arrangement(text, arrange(song, 3, none)), song)
  expect not has_same_repeats(write_arrangement(text, arrange(song, 6, none)), song)
  expect_same_sheet(text, each(3, 6), none)
}

test "definitions may come between any two lines, and change nothing else" (
  rows: List<Row>,
  places: List<(u8, Bool)>,
  signature: Signature?,
  capo: CapoFret?,
) {
  top = each("", "Chorus:\n\n[D]la\nChorus:\n")
  plain = top + rows.filter(row => row is not :definition).map(row => row.text).join("\n")
  var lines = lines_of(plain)
  for (place, is_usable) in places {
    definition = if is_usable { `{define: Em 022003}` } else { `{define: [F] Chorus: 32}` }
    lines.insert(Int(place) % (lines.size + 1), definition)
  }

  [defined, undefined] = [lines.join("\n"), plain].map(text => {
    song = read_song(text)
    (
      to_plain_text(song, arrange(song, signature, capo)),
      song.sections.map(section => section.is_repeat),
      lines_with_problems(text).filter(line => not line.contains("define")),
    )
  }) else panic("not two songs")

  expect defined == undefined
}
