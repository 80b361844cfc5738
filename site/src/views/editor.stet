// The field that the song is typed in.
import icons { Icon }
import extra/code_view { CodeField, Mark }
import ../cursor
import ../guitar/shape { describe_capo }
import ../session
import ../sheet/chord_lines { has_chord_lines }

live marks = session.song.brackets().filter(bracket => bracket.chord() is not none).map(bracket => {
  Mark { line: bracket.span.line + 1, start: bracket.span.start, end: bracket.span.end }
})

pub view Editor() {
  var draft: Text = session.text
  var fields_replaced = 0

  // The text can also be changed from outside the field, as by another tab.
  task follow_text {
    restart on session.text

    if @draft == session.text { return }
    @draft = session.text
    replace_field()
  }

  // The browser would apply the field's old undo steps to its new text, and a new field has none.
  // The old one is drawn with the text first, which moves its caret along.
  action replace_field() {
    queue if running

    await next_draw()
    place = cursor.find_place()
    @fields_replaced += 1
    await next_draw()
    if place is some(found) { cursor.return_to(found) }
  }

  <section class="editor" aria-label="Text">
    <p class="syntax">
      "Type " <code>"[G]"</code> " just before its syllable. Write " <code>"Chorus:"</code>
      " above the chorus once, and then by itself to repeat it."
    </p>
    <CodeField
      key={@fields_replaced}
      id="source"
      aria-label="Lyrics and chords"
      value={edit @draft}
      marks={@marks}
      line_numbers={false}
      on.input={
        session.set_text(value)
        cursor.show_on_sheet()
      }
    />
    <Offer/>
    <Problems/>
  </section>
}

view Offer() {
  if has_chord_lines(session.text) {
    <p class="offer">
      "Some chords seem to be on lines of their own."
      <button class="small" on.click={session.bracket_chord_lines()}>"Put them in brackets"</button>
    </p>
  } else if session.has_other_shapes or session.has_other_capo {
    <p class="offer">
      if session.has_other_shapes {
        "The text's chords are in {session.arrangement.written.name()}, "
        "and the sheet's are in {session.arrangement.shape_key().name()}."
      } else {
        "The text has {describe_capo(session.song.given_capo)}, "
        "and the sheet has {describe_capo(session.arrangement.capo)}."
      }
      <button class="small" on.click={session.match_text_to_sheet()}>"Rewrite the text"</button>
    </p>
  }
}

view Problems() {
  <ul class="problems" aria-label="Problems">
    for i, problem in session.song.problems key i {
      <li>
        <button class="plain" on.click={cursor.select(problem.span)}>
          <Icon name={icons.triangle_alert}/>
          <span>"Line {problem.span.line + 1}: {problem.message}"</span>
        </button>
      </li>
    }
  </ul>
}
