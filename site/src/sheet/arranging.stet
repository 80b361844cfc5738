// Applies a choice of key and capo to a song.
import ../guitar/arrangement { Arrangement }
import ../guitar/shape { CapoFret }
import ../music/chord { Chord }
import ../music/keys { Signature, SongKey }
import ../music/note { pitch_of }
import ../music/passage { Passage, PlayedChord }
import ./lyric { Bracket, Run, Sign }
import ./song { Song }

// The key that the song sounds in when it's played as it's typed.
pub fn original_key(song: Song) -> SongKey {
  claim song.written_key().semitones_to(result) == song.given_capo
  claim result.is_minor == song.written_key().is_minor
  claim if song.given_key is some(given) {
    if song.is_key_sounding { result == given } else { song.written_key() == given }
  }

  // Moving the key down and up again could turn G♭ into F♯.
  if song.is_key_sounding and song.given_key is some(given) { return given }
  song.written_key().moved(song.given_capo)
}

// Whatever hasn't been chosen follows the text.
pub fn arrange(song: Song, signature: Signature?, capo: CapoFret?) -> Arrangement {
  claim result.written == song.written_key() and result.capo == (capo else song.given_capo)
  claim result.chosen == match signature {
    some(chosen) => SongKey { signature: chosen, is_minor: song.written_key().is_minor }
    none => original_key(song)
  }

  // With the capo on, the opening home chord is that of the chosen key.
  claim result.held(home_chord(Passage { written: song.written_key() })).root
      .semitones_to(result.chosen.tonic())
    == result.capo

  // Moving the capo alone never changes what the band hears.
  claim if signature is none {
    every chord: PlayedChord {
      chord.typed.rises_to(result.heard(chord), pitch_of(chord.passage.lift + song.given_capo))
    }
  }

  // Until a key or a capo is chosen, the sheet has the typed pitches, however the key was read.
  // Only a repeat's lift moves them.
  claim if signature is none and capo is none {
    result.capo == song.given_capo
      and every chord: PlayedChord { chord.typed.rises_to(result.held(chord), chord.passage.lift) }
  }

  written = song.written_key()
  chosen = SongKey { ..written, signature: signature else original_key(song).signature }
  arrangement = Arrangement { written, chosen, capo: capo else song.given_capo }
  proof home_sounds_as_named(arrangement, Passage { written })
  arrangement
}

spec fn home_chord(passage: Passage) -> PlayedChord {
  PlayedChord { typed: Chord { root: passage.written.tonic() }, passage }
}

// With the capo on, each passage's home chord is that of the key that the sheet gives it.
pub proof fn home_sounds_as_named(arrangement: Arrangement, passage: Passage) {
  spec tonic = arrangement.key_in(passage).tonic()
  claim arrangement.held(home_chord(passage)).root.semitones_to(tonic) == arrangement.capo

  prove arrangement.heard(home_chord(passage)).root.pitch() == tonic.pitch()
}

// What the sheet says where the key changes.
pub fn mark_text(passage: Passage, arrangement: Arrangement) -> Text {
  mark = "Key change: {arrangement.key_in(passage).full_name()}"
  if arrangement.capo == 0 { return mark }
  "{mark}, with {arrangement.shape_key_in(passage).name()} shapes"
}

// A line as the sheet shows it.
pub fn arranged_runs(runs: [Run], passage: Passage, arrangement: Arrangement) -> List<Run> {
  claim result.size == runs.size
  claim every i, run in runs {
    result[i].text == run.text
      and if run.chord() is some(typed) {
        result[i].chord() == arrangement.held(PlayedChord { typed, passage })
      }
  }

  // An optional chord moves like any other, and no chord gains or loses its parentheses.
  claim every i, run in runs {
    if run.bracket?.sign is some(:chord(typed, is_optional)) {
      result[i].bracket?.sign
        == Sign.chord(arrangement.held(PlayedChord { typed, passage }), is_optional)
    }
  }

  // A chord still leads to where it was typed, and whatever isn't a chord is left alone.
  claim every i, run in runs {
    result[i].bracket?.span == run.bracket?.span and if run.chord() is none { result[i] == run }
  }

  runs.map(run => arranged_run(run, passage, arrangement))
}

fn arranged_run(run: Run, passage: Passage, arrangement: Arrangement) -> Run {
  bracket = run.bracket else return run
  :chord(typed, is_optional) = bracket.sign else return run
  held = arrangement.held(PlayedChord { typed, passage })
  Run { ..run, bracket: Bracket { ..bracket, sign: :chord(held, is_optional) } }
}
