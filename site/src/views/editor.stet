// The field that the song is typed in.
import extra/code_view { CodeField, Mark }
import ../session

live marks = session.song.brackets().filter(bracket => bracket.chord() is not none).map(bracket => {
  Mark { line: bracket.span.line + 1, start: bracket.span.start, end: bracket.span.end }
})

pub view Editor() {
  var draft: Text = session.text

  <section class="editor" aria-label="Text">
    <CodeField
      id="source"
      aria-label="Lyrics and chords"
      value={edit @draft}
      marks={@marks}
      line_numbers={false}
      on.input={session.set_text(value)}
    />
  </section>
}
