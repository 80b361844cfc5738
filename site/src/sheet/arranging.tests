import ../music/chord { Chord }
import ../music/note { Note }
import ./chord_lines { move_into_brackets }
import ./helpers { shown_lines }
import ./plain_text { to_plain_text }
import ./reader { read_song }
import ./rewriting { write_arrangement }

// The third is in semitones above the root.
table Kind        | suffix: Str | third: Int? {
  major           | ""          | 4
  minor           | "m"         | 3
  major7          | "maj7"      | 4
  flat_five       | "7b5"       | 4
  half_diminished | "m7b5"      | 3
  diminished      | "dim"       | 3
  power           | "5"         | none
  suspended       | "sus2"      | none
  ninth_suspended | "9sus4"     | none
  hollow          | "7(no3)"    | none
}

data TypedChord { root: Note, kind: Kind, bass: Note?, is_optional: Bool }

fn TypedChord.text(self) -> Text {
  name = Chord { root: @root, suffix: @kind.suffix, bass: @bass }.name()
  if @is_optional { "[({name})]la " } else { "[{name}]la " }
}

fn TypedChord.is_in_scale(self, tonic: Int, is_minor: Bool) -> Bool {
  scale = if is_minor { [0, 2, 3, 5, 7, 8, 10] } else { [0, 2, 4, 5, 7, 9, 11] }
  [0, @kind.third else 0].all(tone => scale.has((@root.pitch() + tone - tonic).floor_mod(12)))
}

table KeyLine | before: Str | after: Str {
  braces      | "\{key: "   | "}"
  colon       | "Key: "     | ""
  key_of      | "Key of "   | ""
}

type Repeats = Int where 0 <= it <= 3

data Chart {
  key_line: KeyLine,
  named: SongKey,
  capo: CapoFret,
  is_capo_first: Bool,
  verse: List<TypedChord>,
  chorus: List<TypedChord>,
  repeats: Repeats,
}

fn Chart.text(self) -> Text {
  var lines: List<Text> = [
    "{@key_line.before}{@named.name()}{@key_line.after}",
    "Verse: la " + @verse.map(chord => chord.text()).join(""),
    "Chorus: la " + @chorus.map(chord => chord.text()).join(""),
    "\nChorus:".repeat(@repeats),
  ]

  lines.insert(if @is_capo_first { 0 } else { lines.size }, "Capo {@capo}")
  lines.join("\n")
}

fn Chart.played(self) -> List<TypedChord> {
  var played = copy @verse
  for _ in 0..=@repeats { played.extend(@chorus) }

  played
}

fn Chart.sounds_as_named(self) -> Bool {
  tonic = Int(@named.tonic().pitch())
  in_named = @played().count(chord => chord.is_in_scale(tonic, @named.is_minor))
  in_lowered = @played().count(chord => chord.is_in_scale(tonic - @capo, @named.is_minor))
  if in_lowered == in_named { return @key_line is :key_of }
  @key_line is not :braces and in_lowered > in_named
}

fn shown(song: Song, arrangement: Arrangement) -> List<Chord> {
  shown_lines(song, arrangement).flat_map(runs => runs.filter_map(run => run.chord()))
}

test "a chart's sheet has the typed pitches, and names the key that they sound in" (chart: Chart) {
  song = read_song(chart.text())
  arrangement = arrange(song, none, none)
  expect song.problems.is_empty() and arrangement.capo == chart.capo
  expect shown(song, arrangement).map(chord => (chord.root.pitch(), chord.lowest().pitch()))
    == chart.played().map(chord => (chord.root.pitch(), (chord.bass else chord.root).pitch()))
  if chart.sounds_as_named() {
    expect arrangement.chosen == chart.named
  } else {
    expect arrangement.chosen == chart.named.moved(chart.capo)
  }
}

test "rewriting a chart changes neither its sheet's key, its capo nor its chords" (
  chart: Chart,
  signature: Signature?,
  capo: CapoFret?,
) {
  song = read_song(chart.text())
  before = arrange(song, signature, capo)
  rewritten = read_song(write_arrangement(chart.text(), before))
  after = arrange(rewritten, none, none)

  // It's the songbook that remembers whether the key is called F♯ or G♭.
  expect before.chosen.semitones_to(after.chosen) == 0
  expect (after.shape_key(), after.capo) == (before.shape_key(), before.capo)
  expect shown(rewritten, after) == shown(song, before) and rewritten.problems.is_empty()
}

fn sounding_name(text: Str) -> Text { original_key(read_song(text)).name() }

test "a chord counts as often as the sheet shows it" {
  // F only fits C, and D only fits G.
  expect sounding_name("Key: C\nCapo 5\n[F] [D]") == "F"
  expect sounding_name("Key: C\nCapo 5\n[F] [D] [(D)]") == "C"
  expect sounding_name("Key: C\nCapo 5\n[F]\nChorus: [D]\nChorus:") == "C"
}

test "a second key line is ignored, and so is its wording" {
  expect sounding_name("\{key: A}\nKey: A\nCapo 2\n[G] [C]") == "B"
  expect sounding_name("Key: A\n\{key: A}\nCapo 2\n[G] [C]") == "A"
}

table ShapesLine | capo: Str     | link: Str   | ending: Str {
  plain          | "Capo "       | ", with "   | " shapes"
  untidy         | " CAPO\u{a0}" | ",\tWith  " | "\u{a0}SHAPES "
}

test "a capo line's shapes give the typed chords' key, and a key line has to agree" (
  chart: Chart,
  shapes: SongKey,
  line: ShapesLine,
  agreeing: Bool?,
) {
  // A key that's drawn freely seldom agrees.
  named =
    agreeing.map(is_heard => shapes.moved(if is_heard { chart.capo } else { 0 })) else chart.named
  capo_line = "{line.capo}{chart.capo}{line.link}{shapes.name()}{line.ending}"
  text = Chart { ..chart, named }.text().replace("Capo {chart.capo}", capo_line)
  song = read_song(text)
  arrangement = arrange(song, none, none)
  typed_key = if chart.key_line is :braces { named } else { shapes }
  expect typed_key.semitones_to(arrangement.written) == 0 and arrangement.capo == chart.capo
  expect typed_key.is_minor == arrangement.chosen.is_minor
  rise = typed_key.semitones_to(named)
  is_obeyed = named.is_minor == typed_key.is_minor and (rise == 0 or rise == chart.capo)
  ignored: List<Int> = if is_obeyed { [] } else { [Int(chart.is_capo_first)] }
  expect song.problems.map(problem => problem.span.line) == ignored
  if is_obeyed and rise == chart.capo { expect arrangement.chosen == named }

  rewritten = read_song(write_arrangement(text, arrangement))
  expect rewritten.written_key() == arrangement.shape_key() and rewritten.given_capo == chart.capo
  expect rewritten.problems.size == ignored.size
}

test "with shapes, the first key line that isn't ignored still counts" {
  expect sounding_name("Capo 5, with E minor shapes") == "Am"
  expect sounding_name("Key of Gb\nCapo 4, with D shapes") == "G♭"
  expect sounding_name("Key of C\nCapo 5, with G shapes\n\{key: A}") == "C"
  expect sounding_name("Key of E\nCapo 5, with G shapes\n\{key: A}") == "D"
}

test "any sheet's plain-text copy comes back with the same key, capo and chords" (
  chart: Chart,
  signature: Signature?,
  capo: CapoFret?,
) {
  song = read_song(chart.text())
  arrangement = arrange(song, signature, capo)
  pasted = read_song(move_into_brackets(to_plain_text(song, arrangement)))
  expect pasted.given_key == arrangement.chosen and pasted.given_capo == arrangement.capo
  expect pasted.chords() == shown(song, arrangement) and pasted.problems.is_empty()
  after = arrange(pasted, none, none)
  expect (after.chosen, after.capo) == (arrangement.chosen, arrangement.capo)
  expect shown(pasted, after) == shown(song, arrangement)
}
