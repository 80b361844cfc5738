// A song, as it's understood from its text.
import ../guitar/shape { CapoFret }
import ../music/chord { Chord }
import ../music/key_guess { guess_key }
import ../music/keys { SongKey }
import ./heading { Heading }
import ./lyric { Bracket, Run, Span }

// A lyric has the number of its line in the text.
pub type Line = lyric(runs: List<Run>, number: Size) | comment(Text)

// A repeat has the lines of the section that it repeats, so its spans lead back to those.
pub data Section { heading: Heading = Heading {}, lines: List<Line> = [], is_repeat: Bool = false }

pub data Problem { span: Span, message: Text }

pub data Song {
  title: Text = "",
  artist: Text = "",
  given_key: SongKey? = none,
  // The given key is the one that's heard with the capo on, and not that of the typed chords.
  is_key_sounding: Bool = false,
  // The text's chords are shapes to hold with a capo on this fret.
  given_capo: CapoFret = 0,
  // Facts such as the tempo, which are only shown.
  details: List<Text> = [],
  sections: List<Section> = [],
  problems: List<Problem> = [],
}

pub fn Song.name(self) -> Text {
  if @title.is_empty() { "Untitled song" } else { @title }
}

// Comments and cues alone don't make a section, and may go with a repeat.
pub fn Section.has_music(self) -> Bool {
  @lines.any(
    line => line is :lyric(runs, _)
      and runs.any(run => run.chord() is not none or not run.text.is_blank())
  )
}

pub fn Section.can_be_repeated(self) -> Bool { not @is_repeat and @has_music() }

fn Section.brackets(self) -> List<Bracket> {
  var found = List<Bracket>()
  for line in @lines {
    if line is :lyric(runs, _) { found.append(runs.filter_map(run => run.bracket)) }
  }

  found
}

// Each bracket of the text, once and in order.
pub fn Song.brackets(self) -> List<Bracket> {
  @sections.filter(section => not section.is_repeat).flat_map(section => section.brackets())
}

// The chords in the order that they're played, with the repeats.
pub fn Song.chords(self) -> List<Chord> {
  @sections.flat_map(section => section.brackets().filter_map(bracket => bracket.chord()))
}

// The key of the chords as they're typed.
pub fn Song.written_key(self) -> SongKey {
  given = @given_key else return guess_key(@chords())
  if @is_key_sounding { given.moved(-@given_capo) } else { given }
}

// Two spellings of one chord, such as A♯ and B♭, count as one.
pub fn Song.distinct_chords(self) -> List<Chord> {
  var distinct = Map<(Int, Text, Int), Chord>()
  for chord in @chords() {
    identity = (chord.root.pitch(), chord.suffix, chord.lowest().pitch())
    if not distinct.has(identity) { distinct[identity] = chord }
  }

  distinct.values()
}
