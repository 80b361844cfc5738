// Writes the sheet as text for a fixed-width font, with the chords on lines above the words.
import unicode { display_width, pad_end }
import ../guitar/arrangement { Arrangement }
import ../music/note { to_ascii }
import ./arranging { arranged_runs, mark_text }
import ./chord_lines { has_chord_lines }
import ./line_kind { kind_of }
import ./lyric { Run, Sign, read_sign }
import ./playing { play }
import ./song { Song }
import ./wrapping { Word, words_of }

const page_columns = 72

pub fn to_plain_text(song: Song, arrangement: Arrangement) -> Text {
  var lines: List<Text> = [song.name()]
  if not song.artist.is_empty() { lines.push(song.artist) }
  if song.has_key() {
    lines.push("Key of {to_ascii(arrangement.chosen.full_name())}")
  }

  if arrangement.capo > 0 {
    shapes = ", with {to_ascii(arrangement.shape_key().name())} shapes"
    lines.push("Capo {arrangement.capo}{if song.has_key() { shapes } else { "" }}")
  }

  lines.extend(song.details)
  for section in play(song) {
    lines.push("")
    if section.first_mark() is some(passage) {
      lines.push(to_ascii(mark_text(passage, arrangement)))
    }

    if not section.heading.label.is_empty() { lines.push("{section.heading.label}:") }
    var rows = List<Row>()
    for at, played in section.lines {
      if played.is_marked and at > 0 {
        lines.append(write_rows(replace(edit rows, [])))
        lines.push(to_ascii(mark_text(played.passage, arrangement)))
      }

      match played.line {
        :lyric(runs, _) => {
          laid_out = lay_out(arranged_runs(runs, played.passage, arrangement), page_columns)
          rows.append(laid_out.map(row => row.safe_to_paste()))
        }
        :comment(comment, _) => rows.push(Row { words: "({comment})" })
      }
    }

    lines.append(write_rows(rows))
  }

  lines.join("\n") + "\n"
}

type Row {
  chords: Text = "",
  words: Text = "",
  // Both lines in one, with the signs in brackets.
  bracketed: Text = "",
  has_mistake: Bool = false,
}

fn lay_out(runs: [Run], columns: Int) -> List<Row> {
  var rows = List<Row>()
  var row = Row {}
  for word in words_of(runs) {
    if row.followed_by(word).width() > columns { rows.push(replace(edit row, Row {})) }
    row = row.followed_by(word)
  }

  rows.push(row)
  rows
}

fn Row.followed_by(self, word: Word) -> Row {
  var row = self
  for index, piece in word.pieces {
    if piece.bracket is some(bracket) {
      row.line_up(if index > 0 and word.goes_on_after(index - 1) { '-' } else { ' ' })
      name = written_name(bracket.sign)
      row.chords.add(name)
      row.bracketed.add("[{name}]")
      if bracket.sign is :unknown(_) { row.has_mistake = true }
    }

    // A tab's width would depend on where the copy is pasted.
    text = piece.text.replace("\t", " ")
    row.words.add(text)
    row.bracketed.add(text)
  }

  row
}

// A cue that needed a star keeps it, and is one word, so that its line is still a chord line.
fn written_name(sign: Sign) -> Text {
  name = to_ascii(sign.name())
  if sign is :cue(cue) and read_sign(cue) != sign { return "*" + unicode.words(name).join("_") }
  name.replace("\t", " ")
}

// Cues with no chord would be read back as words, and words such as "Solo" as a heading. So such a
// row is written with brackets, and begins with an empty pair if that's what makes it a lyric.
fn Row.safe_to_paste(self) -> Row {
  are_chords_fine = @chords.is_blank() or has_chord_lines(@chords) or @has_mistake
  if are_chords_fine and kind_of(@words) is :lyric | :blank { return self }
  Row { words: if kind_of(@bracketed) is :lyric { @bracketed } else { "[]{@bracketed}" } }
}

type Fill = Char where it is ' ' | '-'

// Pads both lines, so that a syllable waits until its chord is clear of the one before.
fn Row.line_up(edit self, fill: Fill) {
  // These are only tested, since a proof doesn't know how wide a text is.
  tested claim display_width(@chords) == display_width(@words)
  tested claim (old @chords).is_empty() or @chords.starts_with(old @chords + " ")
  tested claim @words.starts_with(old @words)

  if not @chords.is_empty() {
    @words = pad_end(@words, display_width(@chords) + 1, fill: fill)
  }

  @chords = pad_end(@chords, display_width(@words))
}

fn Row.width(self) -> Int {
  max(display_width(@chords), display_width(@words.trim_end()))
}

// A blank line keeps chords that have no words from standing over those of the next row.
fn write_rows(rows: [Row]) -> List<Text> {
  var lines = List<Text>()
  var ends_with_chords = false
  for row in rows {
    if not row.chords.is_blank() {
      lines.push(row.chords)
      ends_with_chords = true
    }

    if row.words.is_blank() { continue }
    if ends_with_chords and row.chords.is_blank() { lines.push("") }
    lines.push(row.words.trim_end())
    ends_with_chords = false
  }

  lines
}
