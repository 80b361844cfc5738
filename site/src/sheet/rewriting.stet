// Rewrites a song's text to have the chords that its sheet shows.
import ../guitar/arrangement { Arrangement }
import ../music/keys { Signature, SongKey }
import ../music/note { to_ascii }
import ../music/passage { Passage, PlayedChord }
import ./directive { read_directive }
import ./key_and_capo { would_change_key, would_give_capo }
import ./line_kind { is_setting, kind_of, lines_of }
import ./lyric { Run, Sign, read_runs }
import ./reader { read_song }
import ./song { Song }

pub fn write_arrangement(text: Str, arrangement: Arrangement) -> Text {
  // The lines that gave the opening key and the capo are replaced, and every other line is kept, in
  // order.
  spec kept = kept_lines(text, arrangement)
  claim any at in 0..=kept.size {
    result == (kept[..at] + settings(read_song(text), arrangement, kept) + kept[at..]).join("\n")
  }

  lines = kept_lines(text, arrangement)
  below_title = lines.find_where(line => not is_title(line)) else lines.size
  added = settings(read_song(text), arrangement, lines)
  (lines[..below_title] + added + lines[below_title..]).join("\n")
}

// The choice of key that survives a rewrite. The new text gives the key's pitch, but not whether
// it's called F♯ or G♭. A song with no key gains no key line, so it keeps any earlier choice.
pub fn choice_after_rewrite(
  song: Song,
  arrangement: Arrangement,
  choice: Signature?,
) -> Signature? {
  if not song.has_key() { return choice }
  is_implied = arrangement.shape_key().moved(arrangement.capo) == arrangement.chosen
  if is_implied { none } else { arrangement.chosen.signature }
}

// Repeats are only written out up to a number of bytes, which longer chord names reach sooner.
pub fn has_same_repeats(rewritten: Str, song: Song) -> Bool {
  read_song(rewritten).sections.map(section => section.is_repeat)
    == song.sections.map(section => section.is_repeat)
}

fn settings(song: Song, arrangement: Arrangement, kept: [Text]) -> List<Text> {
  var lines = List<Text>()
  if song.has_key() { lines.push(key_line(arrangement.shape_key())) }

  // A capo line that was ignored would be obeyed if it became the first.
  if arrangement.capo > 0 or kept.any(line => could_set_capo(line)) {
    lines.push("\{capo: {arrangement.capo}}")
  }

  lines
}

fn key_line(song_key: SongKey) -> Text { "\{key: {to_ascii(song_key.name())}}" }

fn kept_lines(text: Str, arrangement: Arrangement) -> List<Text> {
  spec numbers = numbers_to_keep(text, read_song(text))
  claim every number, line in lines_of(text) {
    numbers.has(number)
      == (not is_setting(kind_of(line))
        or read_song(text).has_change_on(number)
        or read_song(text).has_problem_on(number))
  }

  claim result.size == numbers.size
  claim every i, number in numbers {
    result[i] == rewrite_line(lines_of(text)[number], number, read_song(text), arrangement)
  }

  (song, lines) = (read_song(text), lines_of(text))
  numbers_to_keep(text, song).map(number => rewrite_line(lines[number], number, song, arrangement))
}

fn numbers_to_keep(text: Str, song: Song) -> List<Size> {
  claim every number in result { number < lines_of(text).size }
  claim every i in 1..result.size { result[i - 1] < result[i] }
  claim every number in 0..lines_of(text).size {
    result.has(number) == not song.has_setting_on(number)
  }

  var numbers = List<Size>()
  for number in 0..lines_of(text).size {
    if not song.has_setting_on(number) { numbers.push(number) }
  }

  numbers
}

fn rewrite_line(line: Str, number: Size, song: Song, arrangement: Arrangement) -> Text {
  // Only a change and what's in a chord's brackets are altered, to what the sheet shows for them.
  // A line that was ignored becomes a note if it would now be obeyed.
  spec typed_in = Passage { written: song.changed_key_at(number) else arrangement.written }
  claim match kind_of(line) {
    :lyric => is_respelled(result, line, 0, typed_in, arrangement)
    :heading(heading) => is_respelled(result, line, heading.end, typed_in, arrangement)
    :directive(_) if song.has_change_on(number) =>
      result == key_line(arrangement.shape_key_in(typed_in))
    :directive(:song_key(typed)) if would_change_key(typed, number, song, arrangement.capo) =>
      result == "# {line}"
    else => result == line
  }

  passage = Passage { written: song.changed_key_at(number) else arrangement.written }
  match kind_of(line) {
    :lyric => respell(line, 0, passage, arrangement)
    :heading(heading) => respell(line, heading.end, passage, arrangement)
    :directive(_) if song.has_change_on(number) => key_line(arrangement.shape_key_in(passage))
    :directive(:song_key(typed)) if would_change_key(typed, number, song, arrangement.capo) =>
      "# {line}"
    else => line
  }
}

spec fn is_respelled(
  written: Str,
  line: Str,
  from: Size,
  passage: Passage,
  arrangement: Arrangement,
) -> Bool {
  from <= line.size
    and written
      == line.bytes[..from]
        + read_runs(line, 0, from: from).flat_map(run => respelled(run, line, passage, arrangement))
}

spec fn respelled(run: Run, line: Str, passage: Passage, arrangement: Arrangement) -> [u8] {
  opaque
  some(:chord(typed, is_optional)) = run.bracket?.sign else return run.as_typed(line)
  in_brackets(:chord(arrangement.held(PlayedChord { typed, passage }), is_optional)).bytes
    + run.text.bytes
}

fn respell(line: Str, from: Size, passage: Passage, arrangement: Arrangement) -> Text {
  claim is_respelled(result, line, from, passage, arrangement)

  runs = read_runs(line, 0, from: from)
  var written: Text = line[..from]
  for run in runs {
    spec before = written
    if run.bracket is some(bracket) {
      match bracket.sign {
        :chord(typed, is_optional) => written.add(
          in_brackets(:chord(arrangement.held(PlayedChord { typed, passage }), is_optional))
        )
        else => written.add(line[bracket.span.start..bracket.span.end])
      }
    }

    written.add(run.text)
    prove written == before.bytes + respelled(run, line, passage, arrangement)
  }

  written
}

fn in_brackets(sign: Sign) -> Text { "[{to_ascii(sign.name())}]" }

fn could_set_capo(line: Str) -> Bool {
  read_directive(line) is some(:capo(typed)) and would_give_capo(typed)
}

fn is_title(line: Str) -> Bool { read_directive(line) is some(:title(_) | :artist(_)) }
