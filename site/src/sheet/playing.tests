import ../guitar/shape { CapoFret }
import ../guitar/arrangement { Arrangement }
import ../music/chord { Chord }
import ../music/keys { Signature }
import ../music/note { Note }
import ./arranging { arrange, mark_text, original_key }
import ./chord_lines { move_into_brackets }
import ./plain_text { to_plain_text }
import ./reader { read_song }
import ./rewriting { write_arrangement }

// The chords of each section. In the text, a " / " stands for a line break.
fn sheet(text: Str, signature: Signature? = none, capo: CapoFret? = none) -> Text {
  song = read_song(text.replace(" / ", "\n"))
  arrangement = arrange(song, signature, capo)
  play(song)
    .map(section => played_chords([section]).map(chord => arrangement.held(chord).name()).join(" "))
    .join(" | ")
}

test "a repeat is in the key that's in force at its own heading" {
  expect sheet("Chorus: [G]a [D/F#]b / Chorus: / Key change: A / Chorus: / Key: G / Chorus:")
    == "G D/F♯ | G D/F♯ | A E/G♯ | G D/F♯"
}

test "a repeat moves from the key of its first chord, and its changes move with it" {
  chorus = "Chorus: la / Key change: C / [C]a / Key change: Dm / [Dm]b / Key change: E"
  expect sheet("[G]x / {chorus} / Chorus: / Outro: [E]c") == "G | C Dm | E F♯m | E"
}

test "a repeat doesn't move between a major key and a minor one" {
  expect sheet("\{key: Am} / Chorus: [Am]a / Key change: B / Chorus: / Key change: Bm / Chorus:")
    == "Am | Am | Bm"
}

test "the diagrams have each chord of a moved repeat once, under the name that it first has" {
  song = read_song("\{key: E}\nChorus: [E]a [F#]b [G#m]c\nKey change: Ab\n\{chorus}\n[Abm]d [Bb]e")
  arrangement = arrange(song, none, none)
  expect distinct_chords(play(song)).map(chord => arrangement.held(chord).name())
    == ["E", "F♯", "G♯m", "A♭", "B♭", "Cm"]
}

// The plain-text copy, below its title and its key.
fn copy_of(text: Str) -> Text {
  song = read_song(text.replace(" / ", "\n"))
  to_plain_text(song, arrange(song, none, none)).lines()[3..].join(" / ")
}

test "a mark is where its key begins, and above the heading if nothing is sung before it" {
  (text, copied) = each(
    ("Key change: A / b / [A]c", "Key change: A major / b / A / c"),
    ("b / Key change: A / \{c: up} / [A]c", "b / Key change: A major / (up) / A / c"),
    ("\{c: up} / Key change: A / [A]c", "(up) / Key change: A major / A / c"),
    ("Tag: / \{c: up} / Key change: A / [A]c", " / Key change: A major / Tag: / (up) / A / c"),
    ("Tag: b / Key change: A / [A]c", " / Tag: / b / Key change: A major / A / c"),
    ("[D] / Key change: A / b / [A]c", "D / Key change: A major / b / A / c"),
  )

  expect copy_of("\{key: G} / [G]a / {text}") == "G / a / {copied}"
}

test "a change shows nothing unless a chord is played in another key" {
  text = "\{key: F#} / [F#]a / " + each(
    "Key change: Gb / b / [Gb]c",
    "Key change: A / b / Key change: F# / [F#]c",
    "b / [F#]c / Key change: A",
  )

  expect copy_of(text) == "F# / a / b / F# / c"
}

test "a repeat's words before its first chord are under its mark" {
  expect copy_of("\{key: G} / Tag: a / [G]b / Key change: A / Tag: / \{c: up}")
    == "Tag: / a / G / b /  / Key change: A major / Tag: / (up) / a / A / b"
}

type Form = braces | bare | key_line | with_shapes
type Kind = major | m | dim7
type Title = chorus | bridge

// A change has the key of the typed chords, whichever one its line names.
type Entry = chord(Note, Kind, bass: Note?) | words | comment | change(SongKey, Form)
type Entries = List<Entry> where it.size <= 5
type Parts = List<(Title, Entries)> where it.size <= 8

data Chart { opening: SongKey, capo: CapoFret, names_sounding_key: Bool, parts: Parts }

fn Chart.text(self) -> Text {
  var lines: List<Text> = if @names_sounding_key {
    ["Key: {@opening.moved(@capo).name()}", "Capo {@capo}, with {@opening.name()} shapes"]
  } else {
    ["\{key: {@opening.name()}}", "Capo {@capo}"]
  }

  lines.push("Intro: [C]la")
  for (title, entries) in @parts {
    lines.push("{title.name}:")
    lines.append(entries.map(entry => @line_for(entry)))
  }

  lines.join("\n")
}

fn Chart.line_for(self, entry: Entry) -> Text {
  match entry {
    :chord(root, kind, bass) =>
      "[{Chord { root, suffix: if kind is :major { "" } else { kind.name }, bass }.name()}]la"
    :words => "la"
    :comment => `{c: up}`
    :change(typed, form) => {
      sounding = typed.moved(@capo)
      named = if @names_sounding_key { sounding } else { typed }
      match form {
        :braces => "\{key: {typed.name()}}"
        :bare => "Key change: {named.name()}"
        :key_line => "Key of {named.full_name()}"
        :with_shapes => "Key change: {sounding.full_name()}, with {typed.name()} shapes"
      }
    }
  }
}

// A chord's pitches, and those of the key that it's in.
data Pitches { root: Int, bass: Int, tonic: Int, is_minor: Bool }

fn pitches_of(chord: Chord, song_key: SongKey) -> Pitches {
  Pitches {
    root: chord.root.pitch(),
    bass: chord.lowest().pitch(),
    tonic: song_key.tonic().pitch(),
    is_minor: song_key.is_minor,
  }
}

fn Pitches.raised(self, by: Int) -> Pitches {
  up = [@root, @bass, @tonic].map(pitch => (pitch + by).floor_mod(12))
  Pitches { ..self, root: up[0], bass: up[1], tonic: up[2] }
}

// What should be played, before the capo or any choice of key.
fn Chart.model(self) -> List<Pitches> {
  var played: List<Pitches> = [pitches_of(Chord { root: Note { letter: :c } }, @opening)]
  var in_force = @opening, typed_out = Map<Title, List<Pitches>>()
  for (title, entries) in @parts {
    at_heading = in_force
    var sounds = List<Pitches>()
    for entry in entries {
      if entry is :change(typed, _) { in_force = typed }
      if entry is :chord(root, _, bass) { sounds.push(pitches_of(Chord { root, bass }, in_force)) }
    }

    if entries.any(entry => entry is :words | :chord(_, _, _)) {
      played.extend(sounds)
      typed_out[title] = sounds
    } else if typed_out.get(title) is some(source) and source.first() is some(first) {
      can_move = first.is_minor == at_heading.is_minor
      distance = if can_move { at_heading.tonic().pitch() - first.tonic } else { 0 }
      played.append(source.map(sound => sound.raised(distance)))
    }
  }

  played
}

// Each mark and each chord, as the sheet words them.
fn shown(song: Song, arrangement: Arrangement) -> List<Text> {
  var found = List<Text>()
  for line in play(song).flat_map(section => section.lines) {
    if line.is_marked { found.push(mark_text(line.passage, arrangement)) }
    found.append(line.chords().map(chord => arrangement.held(chord).name()))
  }

  found
}

test "a sheet has the model's chords, and its marks name their keys just where those change" (
  chart: Chart,
  signature: Signature?,
  capo: CapoFret?,
) {
  song = read_song(chart.text())
  arrangement = arrange(song, signature, capo)
  var named = arrangement.chosen, heard = List<Pitches>(), is_under_mark = false
  for text in shown(song, arrangement) {
    if text.strip_prefix("Key change: ") is some(mark) {
      (name, shapes) = mark.trim_suffix(" shapes").cut_text(", with ")
      next = SongKey.parse(name) else panic("not a key")
      expect not is_under_mark and not next.sounds_like(named)
      expect SongKey.parse(shapes else name)?.moved(arrangement.capo).sounds_like(next) == true
      named = next
    } else {
      held = pitches_of(Chord.parse(text) else panic("not a chord"), named.moved(-arrangement.capo))
      heard.push(held.raised(arrangement.capo))
    }

    is_under_mark = text.starts_with("Key")
  }

  distance = chart.opening.semitones_to(arrangement.chosen)
  expect heard == chart.model().map(sound => sound.raised(distance)) and not is_under_mark
  if signature is none { expect distance == chart.capo }
}

test "rewriting, and pasting the copy back, keep every key, change and chord" (
  chart: Chart,
  signature: Signature?,
  capo: CapoFret?,
) {
  song = read_song(chart.text())
  before = arrange(song, signature, capo)
  copied = to_plain_text(song, before)

  // It's the songbook that remembers whether the key is called F♯ or G♭.
  rewritten = read_song(write_arrangement(chart.text(), before))
  expect original_key(rewritten).sounds_like(before.chosen)
  expect to_plain_text(rewritten, arrange(rewritten, before.chosen.signature, none)) == copied
  expect rewritten.changes.size == song.changes.size
  expect play(rewritten).map(section => section.is_repeat)
    == play(song).map(section => section.is_repeat)

  pasted = read_song(move_into_brackets(copied))
  after = arrange(pasted, none, none)
  expect (after.chosen, after.capo) == (before.chosen, before.capo)
  expect shown(pasted, after) == shown(song, before)
}

test "rewriting doesn't respell a repeat whose original had to take a plainer name" {
  // In F♯ this chord would be F𝄪dim.
  text = "\{key: C}\nChorus: [C#dim]a\nKey change: Db\nChorus:"
  rewritten = write_arrangement(text, arrange(read_song(text), 6, none))
  expect sheet(text, signature: 6) == "Gdim | A♭dim" and sheet(rewritten) == "Gdim | A♭dim"
}
