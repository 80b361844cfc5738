// Most songs on the web have their chords on lines above the words. This moves them into brackets.
import unicode { display_width, graphemes }
import ../music/note { read_note, to_ascii }
import ./directive { read_directive }
import ./heading { read_heading }
import ./ink { ink_of, is_woven }
import ./line_kind { kind_of, lines_of }
import ./lyric { read_runs, read_sign }

type Placed { column: Int, name: Text }

// `heading` is all that comes before the chords of a line such as "Intro: G C", and is else empty.
type ChordLine { heading: Text, chords: List<Placed> }

pub fn has_chord_lines(text: Str) -> Bool {
  text.lines().any(line => read_chord_line(line) is not none)
}

spec fn chord_ink(line: Str) -> [u8] {
  if read_chord_line(line) is none { [] } else { ink_of(line) }
}

spec fn word_ink(line: Str) -> [u8] {
  if read_chord_line(line) is none { ink_of(line) } else { [] }
}

// Nothing is lost or added, the chords keep their order, and so does all the rest.
spec fn keeps_all(written: [u8], typed: [Str]) -> Bool {
  is_woven(written, typed.flat_map(chord_ink), typed.flat_map(word_ink))
}

pub fn move_into_brackets(text: Str) -> Text {
  claim keeps_all(ink_of(result), lines_of(text))

  lines = lines_of(text)
  var moved = List<Text>()
  var at = 0
  while at < lines.size {
    invariant keeps_all(moved.flat_map(line => ink_of(line)), lines[..at])

    (written, used) = move_first_line(lines[at..])
    proof keeps_both(
      moved.flat_map(line => ink_of(line)),
      lines[..at],
      ink_of(written),
      lines[at..][..used],
    )
    prove lines[..at] + lines[at..][..used] == lines[..at + used]
    moved.push(written)
    at += used
  }

  proof ink.survives_joining(moved.map(line => line.bytes), '\n')
  moved.join("\n")
}

proof fn keeps_both(written: [u8], typed: [Str], more_written: [u8], more_typed: [Str]) {
  require keeps_all(written, typed) and keeps_all(more_written, more_typed)
  claim keeps_all(written + more_written, typed + more_typed)

  ink.weaves_join(
    written,
    typed.flat_map(chord_ink),
    typed.flat_map(word_ink),
    more_written,
    more_typed.flat_map(chord_ink),
    more_typed.flat_map(word_ink),
  )
}

// Returns what the first line becomes, and how many lines went into that.
fn move_first_line(lines: [Str]) -> (Text, Size) {
  require not lines.is_empty()
  claim 1 <= result.1 <= lines.size and keeps_all(ink_of(result.0), lines[..result.1])
  claim if read_chord_line(lines[0]) is none { result.0 == lines[0] and result.1 == 1 }

  proof ink.weaves_alone(ink_of(lines[0]))
  line = read_chord_line(lines[0]) else return (lines[0], 1)
  (definitions, count) = leading_definitions(lines[1..])
  if line.heading.is_empty()
      and lines.get(1 + count) is some(below)
      and can_take(line.chords, below) {
    merged = merge(line.chords, with_plain_spaces(below))
    proof keeps_past(definitions, merged, lines[..2 + count])
    return (definitions + merged, 2 + count)
  }

  (line.heading + merge(line.chords, ""), 1)
}

// The first line and the last are merged, and those between them go on top.
proof fn keeps_past(passed: Str, merged: Str, lines: [Str]) {
  require lines.size >= 2

  spec last = lines.size - 1

  require is_woven(ink_of(merged), chord_ink(lines[0]), word_ink(lines[last]))
  require word_ink(lines[0]).is_empty() and chord_ink(lines[last]).is_empty()
  require are_passed(passed, lines[1..last])

  claim keeps_all(ink_of(passed) + ink_of(merged), lines)

  prove lines == [lines[0]] + lines[1..last] + [lines[last]]
  ink.weaves_alone(ink_of(passed))
  ink.weaves_join(
    ink_of(passed),
    [],
    ink_of(passed),
    ink_of(merged),
    chord_ink(lines[0]),
    word_ink(lines[last]),
  )
}

spec fn are_passed(written: Str, lines: [Str]) -> Bool {
  ink_of(written) == lines.flat_map(word_ink) and lines.flat_map(chord_ink).is_empty()
}

// Definitions don't part chords from their words. Returns those at the top, and how many they are.
fn leading_definitions(lines: [Str]) -> (Text, Size) {
  claim result.1 <= lines.size and are_passed(result.0, lines[..result.1])

  var found = ""
  for at, line in lines {
    is_definition = read_directive(line) is some(:definition(_)) and read_chord_line(line) is none
    if not is_definition { return (found, at) }
    found.add("{line}\n")
  }

  (found, lines.size)
}

spec fn ink_of_names(chords: [Placed]) -> [u8] { chords.flat_map(chord => ink_of(chord.name)) }

// A chord line has at least one chord, and nothing else but cues. It may begin with a heading.
fn read_chord_line(line: Str) -> ChordLine? {
  claim if result is some(read) {
    ink_of(read.heading) + ink_of_names(read.chords) == ink_of(line)
  }

  spaced = with_plain_spaces(line)
  if is_tablature(spaced) { return none }
  start = read_heading(spaced)?.end else 0
  var found = List<Placed>()
  var column = 0
  names = spaced[start..].split(' ').list()
  proof ink.survives_splitting(spaced[start..], ' ')
  for at, name in names {
    invariant ink_of_names(found) == names[..at].flat_map(done => ink_of(done))

    if read_sign(name) is :unknown(_) { return none }
    if not name.is_empty() { found.push(Placed { column, name }) }
    column += display_width(name) + 1
  }

  if not found.any(placed => read_sign(placed.name) is :chord(_, _)) { return none }
  ChordLine { heading: spaced[..start], chords: found }
}

// One string's frets, such as "D--2--2-" or "B |----|", can also be read as a chord and a cue.
fn is_tablature(line: Str) -> Bool {
  if line.count("-") < 4 { return false }
  (name, some(frets)) = line.trim().cut(' ') else return true
  read_note(to_ascii(name)) is some((_, "")) and not frets.trim().has(' ')
}

// The line below has words, and no chords of its own. If it has a heading, no chord is over that.
fn can_take(chords: [Placed], below: Str) -> Bool {
  start: Size = match kind_of(below) {
    :lyric => 0
    :heading(heading) => heading.end
    else => return false
  }

  heading_width = display_width(with_plain_spaces(below[..start]).trim_end())
  runs = read_runs(below, 0, from: start)
  chords.all(chord => chord.column >= heading_width)
    and runs.any(run => not run.text.is_blank())
    and runs.all(run => run.chord() is none and not run.text.has('['))
    and read_chord_line(below) is none
}

// The text field draws a tab stop this often.
const tab_width = 4

// Text that's copied from a web page often has tabs or non-breaking spaces.
fn with_plain_spaces(line: Str) -> Text {
  claim ink_of(result) == ink_of(line)

  var spaced = ""
  parts = line.split('\t').list()
  proof ink.survives_splitting(line, '\t')
  for index, part in parts {
    invariant ink_of(spaced) == parts[..index].flat_map(done => ink_of(done))

    proof ink.survives_plain_spaces(part)
    if index > 0 {
      count = tab_width - display_width(spaced) % tab_width
      proof ink.spaces_have_none(count)
      spaced.add(" ".repeat(count))
    }

    spaced.add(part.replace("\u{a0}", " "))
  }

  spaced
}

fn merge(chords: [Placed], lyric: Str) -> Text {
  claim is_woven(ink_of(result), ink_of_names(chords), ink_of(lyric))

  starts = letters_under(chords, lyric)
  var merged = ""
  var copied = 0
  for at, chord in chords {
    invariant 0 <= copied <= lyric.size
    invariant is_woven(ink_of(merged), ink_of_names(chords[..at]), ink_of(lyric.bytes[..copied]))

    start = starts.get(at) else lyric.size
    words = lyric[copied..start]
    gap = if at < starts.size { "" } else { " " }
    proof ink.weaves_on(
      ink_of(merged),
      ink_of_names(chords[..at]),
      ink_of(lyric.bytes[..copied]),
      ink_of(chord.name),
      ink_of(words),
    )
    merged.add("{words}{gap}[{chord.name}]")
    copied = start
  }

  proof ink.weaves_on(
    ink_of(merged),
    ink_of_names(chords),
    ink_of(lyric.bytes[..copied]),
    [],
    ink_of(lyric.bytes[copied..]),
  )
  merged.add(lyric[copied..])

  // A line that begins with "# " is a note, which the sheet leaves out.
  trimmed = merged.trim()
  proof ink.survives_trimming(merged)
  if trimmed.starts_with("# ") { " {trimmed}" } else { trimmed }
}

// Where the letter under each chord begins. The chords that are past the last letter are left out,
// and one that's over the middle of a cue goes after it.
fn letters_under(chords: [Placed], lyric: Str) -> List<Size> {
  var starts = List<Size>()
  var column = 0, start = 0, is_in_cue = false
  for letter in graphemes(lyric) {
    column += display_width(letter)
    while not is_in_cue and chords.get(starts.size) is some(next) and next.column < column {
      starts.push(start)
    }

    if letter.has('[') { is_in_cue = true }
    if letter.has(']') { is_in_cue = false }
    start += letter.size
  }

  starts
}
