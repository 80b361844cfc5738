// Writes the sheet as text for a fixed-width font, with the chords on lines above the words.
import unicode { display_width, pad_end }
import ../guitar/arrangement { Arrangement }
import ../music/note { to_ascii }
import ./arranging { arranged_runs }
import ./lyric { Run }
import ./song { Song }
import ./wrapping { Word, words_of }

const page_columns = 72

pub fn to_plain_text(song: Song, arrangement: Arrangement) -> Text {
  var lines: List<Text> = [song.name()]
  if not song.artist.is_empty() { lines.push(song.artist) }
  lines.push("Key of {to_ascii(arrangement.chosen.full_name())}")
  if arrangement.capo > 0 { lines.push("Capo {arrangement.capo}") }
  lines.extend(song.details)
  for section in song.sections {
    lines.push("")
    if not section.heading.label.is_empty() { lines.push("{section.heading.label}:") }
    for line in section.lines {
      match line {
        :lyric(runs, _) => lines.append(lay_out(arranged_runs(runs, arrangement), page_columns))
        :comment(comment) => lines.push("({comment})")
      }
    }
  }

  lines.join("\n") + "\n"
}

type Row { chords: Text = "", words: Text = "" }

fn lay_out(runs: [Run], columns: Int) -> List<Text> {
  var lines = List<Text>()
  var row = Row {}
  for word in words_of(runs) {
    if row.followed_by(word).width() > columns { lines.append(replace(edit row, Row {}).lines()) }
    row = row.followed_by(word)
  }

  lines + row.lines()
}

fn Row.followed_by(self, word: Word) -> Row {
  var row = self
  for index, piece in word.pieces {
    if piece.bracket is some(bracket) {
      row.line_up(if index > 0 and word.goes_on_after(index - 1) { '-' } else { ' ' })
      row.chords.add(to_ascii(bracket.sign.name()).replace("\t", " "))
    }

    // A tab's width would depend on where the copy is pasted.
    row.words.add(piece.text.replace("\t", " "))
  }

  row
}

type Fill = Char where it is ' ' | '-'

// Pads both lines, so that a syllable waits until its chord is clear of the one before.
fn Row.line_up(edit self, fill: Fill) {
  // These are only tested, since a proof doesn't know how wide a text is.
  tested claim display_width(@chords) == display_width(@words)
  tested claim (old @chords).is_empty() or @chords.starts_with(old @chords + " ")
  tested claim @words.starts_with(old @words)

  if not @chords.is_empty() {
    @words = pad_end(@words, display_width(@chords) + 1, fill: fill)
  }

  @chords = pad_end(@chords, display_width(@words))
}

fn Row.width(self) -> Int {
  max(display_width(@chords), display_width(@words.trim_end()))
}

fn Row.lines(self) -> List<Text> {
  both: List<Text> = [@chords, @words.trim_end()]
  both.filter(line => not line.is_empty())
}
