// The places for a capo, on a guitar's neck and then from best to worst.
import ../guitar/capo { CapoChoice, rank_capos, with_capo }
import ../session

live ranking = rank_capos(session.arrangement, session.chords, session.own_shapes)
live has_marks = session.sections.any(section => section.lines.any(line => line.is_marked))

pub view CapoPicker() {
  <Neck/>
  if session.chords.is_empty() {
    <p class="hint">"Add some chords, and the frets will be ranked here."</p>
  } else {
    <p class="hint">
      "All of these sound in {session.chosen_key.full_name()}"
      if @has_marks { ", until the key changes. " } else { ". " }
      <span class="easy">"Easy"</span>
      " shapes are open, with no barre."
    </p>
    <ol class="capos" aria-label="Capo positions">
      for rank, choice in @ranking {
        <li><Choice choice={choice} is_best={rank == 0 and choice.easy_count > 0}/></li>
      }
    </ol>
  }
}

view Choice(choice: CapoChoice, is_best: Bool) {
  live tried = with_capo(session.arrangement, choice.fret)

  <button
    class="plain"
    data-fret={choice.fret}
    aria-pressed={choice.fret == session.arrangement.capo}
    on.click={session.choose_capo(choice.fret)}
  >
    <span class="summary">
      <b>
        if choice.fret == 0 { "No capo" } else { "Capo {choice.fret}" }
      </b>
      <span class="muted">" {@tried.shape_key().name()} shapes "</span>
      if is_best { <span class="best">"Best "</span> }
      <span class="score">"{choice.easy_count} of {session.chords.size} easy"</span>
    </span>
    <span class="shapes">
      for i, chord in session.chords key i {
        <span class.easy={@tried.fingering(chord, session.own_shapes).is_easy()}>
          {@tried.held(chord).name()}
        </span>
      }
    </span>
  </button>
}

// Each fret's distance along the drawing. They close up as they do on a guitar.
const fret_x = [22, 63, 102, 138, 173, 205, 236, 265]

// Where a capo sits, just behind its fret. With no capo, it's parked behind the nut.
fn capo_x(fret: Int) -> Int { fret_x[fret] - 12 }

view Neck() {
  <svg
    class="neck"
    viewBox="0 0 272 66"
    role="img"
    aria-label="A guitar's neck, with the capo at fret {session.arrangement.capo}"
  >
    <rect class="wood" x="0" y="6" width="272" height="42" rx="3"/>
    for fret in [3, 5, 7] {
      <circle class="inlay" cx={(fret_x[fret - 1] + fret_x[fret]) / 2} cy="27" r="2.5"/>
    }
    for fret, x in fret_x key fret {
      <line class="wire" class.nut={fret == 0} x1={x} x2={x} y1="6" y2="48"/>
    }
    for string in 0..6 {
      y = 10 + 6.8 * F64(string)
      <line class="string" x1="0" x2="272" y1={y} y2={y} stroke-width={0.5 + 0.15 * F64(string)}/>
    }
    <rect
      class="clamp"
      class.parked={session.arrangement.capo == 0}
      x="-5"
      y="1"
      width="10"
      height="52"
      rx="5"
      style.translate="{capo_x(session.arrangement.capo)}px"
    />
    for choice in @ranking {
      left = if choice.fret == 0 { 0 } else { fret_x[choice.fret - 1] }
      <text x={capo_x(choice.fret)} y="64">
        if choice.fret == 0 { "off" } else { "{choice.fret}" }
      </text>
      <rect
        class="fret"
        role="presentation"
        data-fret={choice.fret}
        x={left}
        y="0"
        width={fret_x[choice.fret] - left}
        height="66"
        on.click={session.choose_capo(choice.fret)}
      />
    }
  </svg>
}
