// Rewrites a song's text to have the chords that its sheet shows.
import ../guitar/arrangement { Arrangement }
import ../music/note { to_ascii }
import ../music/passage { Passage, PlayedChord }
import ./lyric { Run, Sign, read_runs }
import ./reader { kind_of, lines_of, read_directive, read_song }

pub fn write_arrangement(text: Str, arrangement: Arrangement) -> Text {
  // The key and capo lines that were obeyed are replaced, and every other line is kept, in order.
  spec kept = kept_lines(text, arrangement)
  claim any at in 0..=kept.size {
    result == (kept[..at] + settings(arrangement, kept) + kept[at..]).join("\n")
  }

  lines = kept_lines(text, arrangement)
  below_title = lines.find_where(line => not is_title(line)) else lines.size
  (lines[..below_title] + settings(arrangement, lines) + lines[below_title..]).join("\n")
}

fn settings(arrangement: Arrangement, kept: [Text]) -> List<Text> {
  var lines: List<Text> = ["\{key: {to_ascii(arrangement.shape_key().name())}}"]

  // A capo line that was ignored would be obeyed if it became the first.
  if arrangement.capo > 0 or kept.any(line => could_set_capo(line)) {
    lines.push("\{capo: {arrangement.capo}}")
  }

  lines
}

fn kept_lines(text: Str, arrangement: Arrangement) -> List<Text> {
  claim result.size == numbers_to_keep(text).size
  claim every i, number in numbers_to_keep(text) {
    result[i]
      == rewrite_line(lines_of(text)[number], Passage { written: arrangement.written }, arrangement)
  }

  lines = lines_of(text)
  numbers_to_keep(text).map(
    number => rewrite_line(lines[number], Passage { written: arrangement.written }, arrangement)
  )
}

fn numbers_to_keep(text: Str) -> List<Size> {
  claim every number in result { number < lines_of(text).size }
  claim every i in 1..result.size { result[i - 1] < result[i] }
  claim every number, line in lines_of(text) {
    result.has(number) == (not is_setting(line) or read_song(text).has_problem_on(number))
  }

  song = read_song(text)
  lines = lines_of(text)
  var numbers = List<Size>()
  for number, line in lines {
    invariant every kept in numbers { kept < number }

    if not is_setting(line) or song.has_problem_on(number) { numbers.push(number) }
  }

  numbers
}

fn rewrite_line(line: Str, passage: Passage, arrangement: Arrangement) -> Text {
  // Only what's in a chord's brackets changes, and it becomes the chord that the sheet shows.
  claim match kind_of(line) {
    :lyric => is_respelled(result, line, 0, passage, arrangement)
    :heading(heading) => is_respelled(result, line, heading.end, passage, arrangement)
    else => result == line
  }

  match kind_of(line) {
    :lyric => respell(line, 0, passage, arrangement)
    :heading(heading) => respell(line, heading.end, passage, arrangement)
    else => line
  }
}

spec fn is_respelled(
  written: Str,
  line: Str,
  from: Size,
  passage: Passage,
  arrangement: Arrangement,
) -> Bool {
  from <= line.size
    and written
      == line.bytes[..from]
        + read_runs(line, 0, from: from).flat_map(run => respelled(run, line, passage, arrangement))
}

spec fn respelled(run: Run, line: Str, passage: Passage, arrangement: Arrangement) -> [u8] {
  opaque
  some(:chord(typed, is_optional)) = run.bracket?.sign else return run.as_typed(line)
  in_brackets(:chord(arrangement.held(PlayedChord { typed, passage }), is_optional)).bytes
    + run.text.bytes
}

fn respell(line: Str, from: Size, passage: Passage, arrangement: Arrangement) -> Text {
  claim is_respelled(result, line, from, passage, arrangement)

  runs = read_runs(line, 0, from: from)
  var written: Text = line[..from]
  for run in runs {
    spec before = written
    if run.bracket is some(bracket) {
      match bracket.sign {
        :chord(typed, is_optional) => written.add(
          in_brackets(:chord(arrangement.held(PlayedChord { typed, passage }), is_optional))
        )
        else => written.add(line[bracket.span.start..bracket.span.end])
      }
    }

    written.add(run.text)
    prove written == before.bytes + respelled(run, line, passage, arrangement)
  }

  written
}

fn in_brackets(sign: Sign) -> Text { "[{to_ascii(sign.name())}]" }

fn is_setting(line: Str) -> Bool { read_directive(line)?.name is some("key" | "capo") }

fn could_set_capo(line: Str) -> Bool {
  read_directive(line)?.name == "capo" and read_song(line).problems.is_empty()
}

fn is_title(line: Str) -> Bool {
  read_directive(line)?.name is some("title" | "t" | "artist" | "subtitle" | "st")
}
