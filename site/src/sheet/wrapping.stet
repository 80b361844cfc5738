// Decides where a line may wrap.
//
// A line is cut into pieces, and each is drawn as one box, with its chord above its text. A box is
// as wide as the wider of the two, so a chord can neither leave its syllable nor reach the next
// chord. The pieces are then grouped into words, and the line wraps between those.
import ./direction { has_direction, turns_in }
import ./lyric { Bracket, Run }

pub data Word { pieces: List<Run> = [] }

// Whether this piece and the next spell one word, so that any gap between them needs a dash.
pub fn Word.goes_on_after(self, index: Size) -> Bool {
  next = @pieces.get(index + 1) else return false
  not @pieces[index].text.is_empty() and not next.text.is_empty() and not next.text.starts_with(" ")
}

// Each byte of the lyric, with the bracket that stands over it. A bracket may stand over nothing.
spec fn columns(run: Run) -> [(Bracket?, u8?)] {
  if run.text.is_empty() { return [(run.bracket, none)] }
  [(run.bracket, some(run.text[0]))] + bare_columns(run.text.bytes[1..])
}

spec fn bare_columns(bytes: [u8]) -> [(Bracket?, u8?)] { bytes.map(byte => (none, some(byte))) }

pub fn words_of(runs: [Run]) -> List<Word> {
  // Nothing is lost or moved, and each chord's piece begins with the letter that it was typed at.
  claim result.flat_map(word => word.pieces).flat_map(columns) == runs.flat_map(columns)

  // A line only wraps after a space.
  claim every i in 1..result.size { result[i - 1].ends_in_space() }

  var pieces = List<Run>()
  for at, run in runs {
    invariant pieces.flat_map(columns) == runs[..at].flat_map(columns)

    pieces.append(pieces_of(run))
  }

  group(pieces)
}

fn Word.ends_in_space(self) -> Bool { @pieces.last() is some(last) and last.text.ends_with(" ") }

fn group(pieces: [Run]) -> List<Word> {
  claim result.flat_map(word => word.pieces) == pieces
  claim every i in 1..result.size { result[i - 1].ends_in_space() }

  var words = List<Word>()
  var unfinished = List<Run>()
  for at, piece in pieces {
    invariant words.flat_map(word => word.pieces) + unfinished == pieces[..at]
    invariant every word in words { word.ends_in_space() }

    unfinished.push(piece)
    if piece.text.ends_with(" ") { words.push(Word { pieces: replace(edit unfinished, []) }) }
  }

  if not unfinished.is_empty() { words.push(Word { pieces: unfinished }) }
  words
}

// A long chord over a short word takes the next words into its piece too, so that it can reach over
// them and needn't push them aside.
fn pieces_of(run: Run) -> List<Run> {
  claim result.flat_map(columns) == columns(run)

  chord_width = run.bracket?.sign.name().char_count() else 0
  var end = next_word(run.text, chord_width + 1)
  var pieces: List<Run> = [Run { bracket: run.bracket, text: run.text[..end] }]
  while end < run.text.size {
    invariant pieces.flat_map(columns) + bare_columns(run.text.bytes[end..]) == columns(run)

    start = end
    end = next_word(run.text, start + 1)
    pieces.push(Run { bracket: none, text: run.text[start..end] })
  }

  pieces
}

// Where the first word at or after `from` begins, or the text's end if there's none.
fn next_word(text: Str, from: Int) -> Size {
  require from > 0
  claim min(from, text.size) <= result <= text.size

  for at in from..text.size {
    if text[at - 1] == ' ' and text[at] != ' ' { return at }
  }

  text.size
}

// What the sheet wraps as one, which is usually just a word. A phrase that runs against its line
// is a box of words, and keeps what touches it on each side, such as a quote or a comma.
pub data Cluster { word: Word = Word {}, phrase: List<Word> = [], tail: Word = Word {} }
  where tail.pieces.is_empty() or not phrase.is_empty()

spec fn pieces_in(clusters: [Cluster]) -> [Run] {
  clusters.flat_map(
    cluster => cluster.word.pieces
      + cluster.phrase.flat_map(word => word.pieces)
      + cluster.tail.pieces
  )
}

pub fn clusters_of(runs: [Run]) -> List<Cluster> {
  // Nothing is lost or moved, and each chord's piece begins with the letter that it was typed at.
  claim pieces_in(result).flat_map(columns) == runs.flat_map(columns)

  var clusters = List<Cluster>()
  stretches = cut_at(runs, turns_in(runs))
  for at, stretch in stretches {
    invariant pieces_in(clusters).flat_map(columns)
      == stretches[..at].flat_map(done => done.flat_map(columns))

    words = words_of(stretch)
    if at % 2 == 1 { add_phrase(edit clusters, words) } else { add_words(edit clusters, words) }
  }

  clusters
}

fn add_words(edit clusters: List<Cluster>, words: [Word]) {
  claim pieces_in(clusters) == pieces_in(old clusters) + words.flat_map(word => word.pieces)

  for at, word in words {
    invariant pieces_in(clusters)
      == pieces_in(old clusters) + words[..at].flat_map(done => done.pieces)

    // A tail has no letters, since it stays beside its phrase even when that wraps.
    if clusters.last() is some(last)
        and not last.phrase.is_empty()
        and last.tail.pieces.is_empty()
        and not word.pieces.any(piece => has_direction(piece.text)) {
      clusters[clusters.size - 1].tail = word
    } else {
      clusters.push(Cluster { word })
    }
  }
}

fn add_phrase(edit clusters: List<Cluster>, phrase: List<Word>) {
  claim pieces_in(clusters) == pieces_in(old clusters) + phrase.flat_map(word => word.pieces)

  if clusters.last() is some(last) and last.phrase.is_empty() and not last.word.ends_in_space() {
    clusters[clusters.size - 1].phrase = phrase
  } else {
    clusters.push(Cluster { phrase })
  }
}

// Cuts a line at these bytes of its words. A chord at a cut goes with what follows.
fn cut_at(runs: [Run], cuts: [Size]) -> List<List<Run>> {
  claim result.flat_map(stretch => stretch.flat_map(columns)) == runs.flat_map(columns)

  var stretches = List<List<Run>>()
  var unfinished = List<Run>()
  var offset = 0
  for at, run in runs {
    invariant stretches.flat_map(done => done.flat_map(columns)) + unfinished.flat_map(columns)
      == runs[..at].flat_map(columns)

    var start = 0
    while cuts.get(stretches.size) is some(cut) and cut - offset < max(run.text.size, 1) {
      invariant 0 <= start < max(run.text.size, 1)
      invariant stretches.flat_map(done => done.flat_map(columns)) + unfinished.flat_map(columns)
        == runs[..at].flat_map(columns) + columns(run)[..start]

      if cut - offset > start {
        unfinished.push(part_of(run, start, cut - offset))
        start = cut - offset
      }

      stretches.push(replace(edit unfinished, []))
    }

    unfinished.push(part_of(run, start, run.text.size))
    offset += run.text.size
  }

  stretches.push(unfinished)
  stretches
}

fn part_of(run: Run, start: Size, end: Size) -> Run {
  claim if start < end <= run.text.size { columns(result) == columns(run)[start..end] }

  Run { bracket: if start == 0 { run.bracket } else { none }, text: run.text[start..end] }
}
