// Most songs on the web have their chords on lines above the words. This moves them into brackets.
import unicode { display_width, graphemes }
import ./heading { read_heading }
import ./lyric { read_sign }
import ./reader { read_directive }

type Placed { column: Int, name: Text }

// `heading` is all that comes before the chords of a line such as "Intro: G C", and is else empty.
type ChordLine { heading: Text, chords: List<Placed> }

pub fn has_chord_lines(text: Str) -> Bool {
  text.lines().any(line => read_chord_line(line) is not none)
}

pub fn move_into_brackets(text: Str) -> Text {
  lines = text.split('\n').list()
  var moved = List<Text>()
  var at = 0
  while at < lines.size {
    if read_chord_line(lines[at]) is not some(line) {
      moved.push(lines[at])
    } else if line.heading.is_empty()
        and lines.get(at + 1) is some(below)
        and is_bare_lyric(below) {
      moved.push(merge(line.chords, with_plain_spaces(below)))
      at += 1
    } else {
      moved.push(line.heading + merge(line.chords, ""))
    }

    at += 1
  }

  moved.join("\n")
}

// A chord line has at least one chord, and nothing else but cues. It may begin with a heading.
fn read_chord_line(line: Str) -> ChordLine? {
  spaced = with_plain_spaces(line)
  start = read_heading(spaced)?.end else 0
  var found = List<Placed>()
  var column = 0
  for name in spaced[start..].split(' ') {
    if read_sign(name) is :unknown(_) { return none }
    if not name.is_empty() { found.push(Placed { column, name }) }
    column += display_width(name) + 1
  }

  if not found.any(placed => read_sign(placed.name) is :chord(_, _)) { return none }
  ChordLine { heading: spaced[..start], chords: found }
}

fn is_bare_lyric(line: Str) -> Bool {
  if line.is_blank() or line.has('[') or line.starts_with("# ") { return false }
  if read_directive(with_plain_spaces(line)) is not none { return false }
  read_chord_line(line) is none and read_heading(line) is none
}

const tab_width = 8

// Text that's copied from a web page often has tabs or non-breaking spaces.
fn with_plain_spaces(line: Str) -> Text {
  var spaced = ""
  for index, part in line.split('\t').list() {
    if index > 0 {
      spaced.add(" ".repeat(tab_width - display_width(spaced) % tab_width))
    }

    spaced.add(part.replace("\u{a0}", " "))
  }

  spaced
}

fn merge(chords: [Placed], lyric: Str) -> Text {
  var merged = ""
  var waiting = chords
  var column = 0
  for letter in graphemes(lyric) {
    column += display_width(letter)
    while waiting.first() is some(next) and next.column < column {
      merged.add("[{next.name}]")
      waiting = waiting[1..]
    }

    merged.add(letter)
  }

  for late in waiting { merged.add(" [{late.name}]") }

  // A line that begins with "# " is a note, which the sheet leaves out.
  trimmed = merged.trim()
  if trimmed.starts_with("# ") { " {trimmed}" } else { trimmed }
}
