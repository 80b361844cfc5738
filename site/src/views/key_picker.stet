// Chooses the key that the song should sound in.
import icons { Icon }
import ../music/keys { SongKey }
import ../session

// The keys go up by semitones. Those with seven accidentals are only offered to a song that's in
// one.
live choices = List
  .filled_by(15, index => SongKey { ..session.chosen_key, signature: index - 7 })
  .filter(
    choice => choice.signature.abs() < 7
      or choice == session.original_key
      or choice == session.chosen_key
  )
  .sorted_by(choice => (choice.tonic().pitch(), -choice.signature))

pub view KeyPicker() {
  <section class="key-picker" aria-label="Transpose">
    <div class="stepper">
      <button
        class="icon"
        aria-label="Down a semitone"
        data-tip="Down a semitone"
        disabled={not session.has_key}
        on.click={session.step_key(-1)}
      >
        <Icon name={icons.minus}/>
      </button>
      <select
        aria-label="Key"
        disabled={not session.has_key}
        value={if session.has_key { session.chosen_key.name() } else { "" }}
        on.change={if SongKey.parse(value) is some(choice) { session.choose_key(choice) }}
      >
        if session.has_key {
          for choice in @choices key choice.name() {
            <option value={choice.name()}>{choice.full_name()}</option>
          }
        } else {
          <option value="">"No key yet"</option>
        }
      </select>
      <button
        class="icon"
        aria-label="Up a semitone"
        data-tip="Up a semitone"
        disabled={not session.has_key}
        on.click={session.step_key(1)}
      >
        <Icon name={icons.plus}/>
      </button>
    </div>
    <p>
      <span class="distance" role="status">
        {describe_move(session.original_key, session.chosen_key)}
      </span>
      if session.has_key and session.chosen_key != session.original_key {
        <button class="link" on.click={session.choose_key(session.original_key)}>"Reset"</button>
      }
    </p>
  </section>
}

fn describe_move(from: SongKey, to: SongKey) -> Text {
  if not session.has_key { return "Put a chord in brackets first" }
  up = from.semitones_to(to)
  match up {
    0 if session.song.given_key is none => "Guessed from the chords"
    0 => "The original key"
    1..=6 => "Up {up.with_noun("semitone", "semitones")} from {from.name()}"
    else => "Down {(12 - up).with_noun("semitone", "semitones")} from {from.name()}"
  }
}
