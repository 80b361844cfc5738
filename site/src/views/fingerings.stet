// The row of chord diagrams at the top of the sheet.
import ../guitar/diagram { Press, describe_frets, frets_shown, presses, top_fret }
import ../guitar/shape { Shape, plays_with_bass_lowest, sound_of }
import ../music/passage { PlayedChord }
import ../session
import ../speaker

pub view Fingerings() {
  <div class="fingerings">
    for i, chord in session.chords key i { <Fingering chord={chord}/> }
  </div>
}

view Fingering(chord: PlayedChord) {
  live held = session.arrangement.held(chord)

  <figure>
    <figcaption>{@held.name()}</figcaption>
    match session.arrangement.fingering(chord, session.own_shapes) {
      :whole(shape) => <StrumButton name={@held.name()} shape={shape}/>
      :without_bass(shape) => {
        <StrumButton name={@held.without_bass().name()} shape={shape}/>

        // The song's own shape may happen to have that note lowest.
        if not plays_with_bass_lowest(shape.frets, 0, sound_of(@held)) {
          <small>"no {@held.lowest().name()} bass"</small>
        }
      }
      :unknown => <p class="no-shape">"No shape in the list"</p>
    }
    if session.arrangement.capo > 0 {
      <small>"sounds {session.arrangement.heard(chord).name()}"</small>
    }
  </figure>
}

view StrumButton(name: Str, shape: Shape) {
  <button class="plain" data-tip="Hear it" on.click={speaker.play(shape, session.arrangement.capo)}>
    <Diagram name={name} shape={shape}/>
  </button>
}

const dot_radius = 5

fn string_x(string: Int) -> Int { 16 + 10 * string }
fn fret_y(row: Int) -> Int { 12 + 14 * row }

view Diagram(name: Str, shape: Shape) {
  <svg viewBox="0 0 82 70" role="img" aria-label="{name}: {describe_frets(shape)}">
    for row in 0..=frets_shown {
      <line
        class.nut={row == 0 and top_fret(shape) == 1}
        x1={string_x(0)}
        x2={string_x(5)}
        y1={fret_y(row)}
        y2={fret_y(row)}
      />
    }
    for string in 0..6 {
      x = string_x(string)
      <line x1={x} x2={x} y1={fret_y(0)} y2={fret_y(frets_shown)}/>
      if shape.frets[string] is none { <path class="unplayed" d="M{x - 2} 3 l4 4 m0 -4 l-4 4"/> }
      if shape.frets[string] == 0 { <circle class="open" cx={x} cy="5" r="2.4"/> }
    }
    if top_fret(shape) > 1 {
      <text class="top-fret" x="10" y={fret_y(0) + 10}>"{top_fret(shape)}"</text>
    }
    for press in presses(shape) { <Dot press={press}/> }
  </svg>
}

view Dot(press: Press) {
  (left, right) = (string_x(press.first), string_x(press.last))
  middle = (fret_y(press.row) + fret_y(press.row + 1)) / 2

  <g class="press" data-finger={press.finger}>
    <rect
      x={left - dot_radius}
      y={middle - dot_radius}
      width={right - left + 2 * dot_radius}
      height={2 * dot_radius}
      rx={dot_radius}
    />
    if press.finger > 0 {
      <text x={(left + right) / 2} y={middle}>"{press.finger}"</text>
    }
  </g>
}
