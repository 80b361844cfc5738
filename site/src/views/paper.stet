// The song sheet.
import icons { Icon }
import ../cursor
import ../music/passage { Passage }
import ../screen
import ../session
import ../sheet/arranging { arranged_runs, mark_text }
import ../sheet/direction { line_direction }
import ../sheet/joining { joined_texts, with_whole_ligatures }
import ../sheet/lyric { Bracket, Run }
import ../sheet/playing { PlayedSection }
import ../sheet/wrapping { Word, clusters_of }
import ./fingerings { Fingerings }

pub view Paper() {
  <article class="paper" aria-label="Song sheet">
    <header>
      <hgroup>
        <h1>{session.song.name()}</h1>
        if not session.song.artist.is_empty() { <p>{session.song.artist}</p> }
      </hgroup>
      <Facts/>
    </header>
    <Fingerings/>
    if session.sections.is_empty() {
      <p class="blank">
        "Type some lyrics, with each chord in brackets just before its syllable, as in "
        <code>"A[G]mazing [C]grace"</code> "."
      </p>
    }
    for i, section in session.sections key i { <SongSection section={section}/> }
  </article>
}

view Facts() {
  <ul class="facts">
    if session.has_key { <li>"Key of " <b>{session.chosen_key.full_name()}</b></li> }
    if session.arrangement.capo > 0 {
      <li>
        <b>"Capo {session.arrangement.capo}"</b>
        if session.has_key { ", with {session.arrangement.shape_key().name()} shapes" }
      </li>
    }
    for i, detail in session.song.details key i { <li>{detail}</li> }
  </ul>
}

// In print, a section of up to this many lines is kept on one page.
const most_lines_kept_whole = 12

view SongSection(section: PlayedSection) {
  <section
    class="song-section"
    class.chorus={section.heading.is_chorus()}
    class.long={section.lines.size > most_lines_kept_whole}
  >
    if section.first_mark() is some(passage) { <Mark passage={passage}/> }
    if not section.heading.label.is_empty() {
      <h2>
        {section.heading.label}
        if section.is_repeat { <small><Icon name={icons.repeat}/>" again"</small> }
      </h2>
    }
    for i, played in section.lines key i {
      if played.is_marked and i > 0 { <Mark passage={played.passage}/> }
      match played.line {
        :lyric(runs, number) => <Lyric
          number={number}
          runs={arranged_runs(runs, played.passage, session.arrangement)}
        />
        :comment(comment, _) => <p class="comment">{comment}</p>
      }
    }
  </section>
}

view Mark(passage: Passage) {
  <p class="key-change">{mark_text(passage, session.arrangement)}</p>
}

view Lyric(number: Size, runs: List<Run>) {
  live direction = line_direction(runs)

  <p
    class="lyric"
    dir={@direction.name}
    data-line={number}
    class.instrumental={runs.all(run => run.text.is_blank())}
  >
    for i, cluster in clusters_of(with_whole_ligatures(runs)) key i {
      <span class="word">
        <Pieces word={cluster.word}/>
        if not cluster.phrase.is_empty() {
          <span class="turn">
            <span class="phrase" dir={@direction.opposite().name}>
              for j, word in cluster.phrase key j {
                <span class="word"><Pieces word={word}/></span>
              }
            </span>
            <span class="word tail"><Pieces word={cluster.tail}/></span>
          </span>
        }
      </span>
    }
  </p>
}

view Pieces(word: Word) {
  texts = joined_texts(word.pieces)

  for i, piece in word.pieces key i {
    <span class="piece" class.mid-word={word.goes_on_after(i)}>
      if piece.bracket is some(bracket) { <ChordName bracket={bracket}/> }
      <span class="syllable">{texts[i]}</span>
    </span>
  }
}

view ChordName(bracket: Bracket) {
  live is_found = cursor.is_in(bracket.span)

  <button
    class="plain chord"
    class.cue={bracket.sign is :cue(_)}
    class.unknown={bracket.sign is :unknown(_)}
    class.found={@is_found}
    disabled={screen.is_rehearsing}
    on.click={cursor.select(bracket.span)}
  >
    // This keeps the name in order in a line that runs from the right.
    <bdi>{bracket.sign.name()}</bdi>
  </button>
}
