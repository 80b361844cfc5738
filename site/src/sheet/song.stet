// A song, as it's understood from its text.
import ../guitar/definition { OwnShapes }
import ../guitar/shape { CapoFret }
import ../music/chord { Chord }
import ../music/key_guess { guess_key }
import ../music/keys { SongKey }
import ./heading { Heading }
import ./lyric { Bracket, Run, Span }

// Each has the number of its line in the text.
pub type Line = lyric(runs: List<Run>, number: Size) | comment(text: Text, number: Size)

// A repeat has the lines of the section that it repeats, so its spans lead back to those.
pub data Section {
  heading: Heading = Heading {},
  heading_line: Size = 0,
  lines: List<Line> = [],
  is_repeat: Bool = false,
  // It was typed with a blank line between its heading and its lines.
  is_spaced: Bool = false,
}

pub data Problem { span: Span, message: Text }

// A line that gives the key of the chords below it. A bare one has neither braces nor shapes.
pub data Change { line: Size, given_key: SongKey, is_bare: Bool }

pub data Song {
  title: Text = "",
  artist: Text = "",
  // The key that it opens in.
  given_key: SongKey? = none,
  // The given key is the one that's heard with the capo on, and not that of the typed chords.
  is_key_sounding: Bool = false,
  // The text's chords are shapes to hold with a capo on this fret.
  given_capo: CapoFret = 0,
  // The lines that were obeyed as its opening key and as its capo.
  key_line: Size? = none,
  capo_line: Size? = none,
  // These are in the order of their lines, and all below the first chord.
  changes: List<Change> = [],
  // This is only looked for above the last key line or change.
  first_chord_line: Size? = none,
  own_shapes: OwnShapes = OwnShapes(),
  // Facts such as the tempo, which are only shown.
  details: List<Text> = [],
  sections: List<Section> = [],
  problems: List<Problem> = [],
}

pub fn Song.name(self) -> Text {
  if @title.is_empty() { "Untitled song" } else { @title }
}

pub fn Song.has_setting_on(self, line: Size) -> Bool { @key_line == line or @capo_line == line }

pub fn Song.has_problem_on(self, line: Size) -> Bool {
  @problems.any(problem => problem.span.line == line)
}

pub fn Line.number(self) -> Size {
  match self {
    :lyric(_, number) | :comment(_, number) => number
  }
}

pub fn Line.has_chord(self) -> Bool {
  self is :lyric(runs, _) and runs.any(run => run.chord() is not none)
}

// Comments and cues alone don't make a section, and may go with a repeat.
pub fn Line.has_music(self) -> Bool { self is :lyric(runs, _) and runs.any(run => run.has_music()) }

pub fn Section.has_music(self) -> Bool { @lines.any(line => line.has_music()) }

pub fn Section.can_be_repeated(self) -> Bool { not @is_repeat and @has_music() }

// About how much text it would take to type its lines out.
pub fn Section.byte_count(self) -> Int {
  @lines.size + @lines.sum(line => match line {
    :lyric(runs, _) => runs.sum(run => run.byte_count())
    :comment(comment, _) => comment.size
  })
}

fn Section.brackets(self) -> List<Bracket> {
  var found = List<Bracket>()
  for line in @lines {
    if line is :lyric(runs, _) { found.append(runs.filter_map(run => run.bracket)) }
  }

  found
}

// Each bracket of the text, once and in order.
pub fn Song.brackets(self) -> List<Bracket> {
  @sections.filter(section => not section.is_repeat).flat_map(section => section.brackets())
}

pub spec fn chords_in(line: Line) -> [Chord] {
  :lyric(runs, _) = line else return []
  runs.filter_map(run => run.chord())
}

fn Section.chords(self) -> List<Chord> {
  claim result == @lines.flat_map(chords_in)

  var found = List<Chord>()
  for line in @lines {
    if line is :lyric(runs, _) { found.append(runs.filter_map(run => run.chord())) }
  }

  found
}

// The chords in the order that they're played, with the repeats.
pub fn Song.chords(self) -> List<Chord> {
  claim result == @sections.flat_map(section => section.lines.flat_map(chords_in))

  @sections.flat_map(section => section.chords())
}

// Until it has, the written key is only a stand-in, which mustn't be shown or chosen from.
pub fn Song.has_key(self) -> Bool { @given_key is not none or not @chords().is_empty() }

// The chords that are played before the first change.
pub fn Song.opening_chords(self) -> List<Chord> {
  end = @changes.first()?.line else return @chords()
  @sections
    .filter(section => section.heading_line < end)
    .flat_map(
      section => Section { lines: section.lines.filter(line => line.number() < end) }.chords()
    )
}

// The key of the opening chords as they're typed.
pub fn Song.written_key(self) -> SongKey {
  given = @given_key else return guess_key(@opening_chords())
  if @is_key_sounding { given.moved(-@given_capo) } else { given }
}

pub spec fn Song.has_ordered_changes(self) -> Bool {
  every j, later in @changes {
    every i in 0..j { @changes[i].line < later.line }
  }
}

// The latest change that's on or above this line.
fn Song.change_at(self, line: Size) -> Change? {
  claim if @has_ordered_changes() { result == @changes.last_where(change => change.line <= line) }

  @changes[..@changes.partition_point(change => change.line <= line)].last()
}

pub fn Song.has_change_on(self, line: Size) -> Bool {
  claim if @has_ordered_changes() { result == @changes.any(change => change.line == line) }

  @change_at(line)?.line == line
}

// The key that this line's chords are typed in, unless that's still the opening one.
pub fn Song.changed_key_at(self, line: Size) -> SongKey? {
  Change { given_key, is_bare, .. } = try @change_at(line)
  if is_bare and @is_key_sounding { given_key.moved(-@given_capo) } else { given_key }
}
