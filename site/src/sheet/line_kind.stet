// Splits a song's text into lines, and tells what kind each is.
import ./directive { Directive, read_directive }
import ./heading { Heading, read_heading }

// `lines()` would drop a byte order mark, and so shift the first line's spans.
pub fn lines_of(text: Str) -> List<Str> {
  claim result == text.parts('\n')

  text.split('\n').list()
}

// A note is a line that begins with "# ", which the sheet leaves out.
pub type LineKind = blank | note | directive(Directive) | heading(Heading) | lyric

pub fn kind_of(typed: Str) -> LineKind {
  line = typed.trim_end()
  if line.is_blank() { return :blank }
  if read_directive(line) is some(directive) { return :directive(directive) }
  if read_heading(line) is some(heading) { return :heading(heading) }
  if line.starts_with("# ") { :note } else { :lyric }
}
