// Rewrites a song's text to have the chords that its sheet shows.
import ../guitar/arrangement { Arrangement }
import ../music/note { to_ascii }
import ./lyric { Sign }
import ./reader { read_directive, read_song }

pub fn write_arrangement(text: Str, arrangement: Arrangement) -> Text {
  var lines = List<Text>()
  for line in text.split('\n') { lines.push(line) }

  // Going backward leaves the spans that are still to come where they were.
  for bracket in reverse read_song(text).brackets() {
    :chord(typed, is_optional) = bracket.sign else continue
    name = to_ascii(Sign.chord(arrangement.held(typed), is_optional).name())
    edit line = lines[bracket.span.line]
    line = "{line[..bracket.span.start]}[{name}]{line[bracket.span.end..]}"
  }

  lines.retain(line => read_directive(line)?.name is not some("key" | "capo"))
  below_title = lines.find_where(line => not is_title(line)) else lines.size
  if arrangement.capo > 0 { lines.insert(below_title, "\{capo: {arrangement.capo}}") }
  lines.insert(below_title, "\{key: {to_ascii(arrangement.shape_key().name())}}")
  lines.join("\n")
}

fn is_title(line: Str) -> Bool {
  read_directive(line)?.name is some("title" | "t" | "artist" | "subtitle" | "st")
}
