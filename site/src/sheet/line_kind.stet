// Splits a song's text into lines, and tells what kind each is.
import ./directive { Directive, read_directive }
import ./heading { Heading, read_heading }
import ./lyric { read_runs }

// `lines()` would drop a byte order mark, and so shift the first line's spans.
pub fn lines_of(text: Str) -> List<Str> {
  claim result == text.parts('\n')

  text.split('\n').list()
}

// A note is a line that begins with "# ", which the sheet leaves out.
pub type LineKind = blank | note | directive(Directive) | heading(Heading) | lyric

pub fn kind_of(typed: Str) -> LineKind {
  line = typed.trim_end()
  if line.is_blank() { return :blank }
  if read_directive(line) is some(directive) { return :directive(directive) }
  if read_heading(line) is some(heading) { return :heading(heading) }
  if line.starts_with("# ") { :note } else { :lyric }
}

// A line that could give a song its opening key or its capo.
pub spec fn is_setting(kind: LineKind) -> Bool {
  match kind {
    :directive(:song_key(line)) => line.wording is not :key_change
    :directive(:capo(_)) => true
    else => false
  }
}

// A text's lines, each with its kind. Both lists go by the line's number.
pub type TypedLines { pub readonly lines: List<Str>, pub readonly kinds: List<LineKind> }
  claim @kinds == @lines.map(kind_of)

pub fn TypedLines.new(text: Str) -> TypedLines {
  claim result.lines == lines_of(text)

  lines = lines_of(text)
  TypedLines { kinds: lines.map(kind_of), lines }
}

// What a line has of a lyric, which may come after a heading.
fn TypedLines.lyric_on(self, number: Size) -> Str {
  match @kinds[number] {
    :lyric => @lines[number]
    :heading(heading) => @lines[number][heading.end..]
    else => ""
  }
}

pub fn TypedLines.has_music_on(self, number: Size) -> Bool {
  read_runs(@lyric_on(number), number).any(run => run.has_music())
}

// A line may be very long, so this stops at its first chord.
pub fn TypedLines.has_chord_on(self, number: Size) -> Bool {
  parts = @lyric_on(number).split_inclusive(']')
  parts.any(part => read_runs(part, number).any(run => run.chord() is not none))
}
