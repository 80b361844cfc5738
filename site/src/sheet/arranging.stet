// Applies a choice of key and capo to a song.
import ../guitar/arrangement { Arrangement }
import ../guitar/shape { CapoFret }
import ../music/chord { Chord }
import ../music/keys { Signature, SongKey }
import ./lyric { Bracket, Run, Sign }
import ./song { Song }

// The key that the song sounds in when it's played as it's typed.
pub fn original_key(song: Song) -> SongKey {
  claim song.written_key().semitones_to(result) == song.given_capo
  claim result.is_minor == song.written_key().is_minor
  claim if song.given_key is some(given) {
    if song.is_key_sounding { result == given } else { song.written_key() == given }
  }

  // Moving the key down and up again could turn G♭ into F♯.
  if song.is_key_sounding and song.given_key is some(given) { return given }
  song.written_key().moved(song.given_capo)
}

// Whatever hasn't been chosen follows the text.
pub fn arrange(song: Song, signature: Signature?, capo: CapoFret?) -> Arrangement {
  claim result.written == song.written_key() and result.capo == (capo else song.given_capo)
  claim result.chosen == match signature {
    some(chosen) => SongKey { signature: chosen, is_minor: song.written_key().is_minor }
    none => original_key(song)
  }

  // With the capo on, the song's home chord is that of the chosen key.
  claim result.held(Chord { root: song.written_key().tonic() }).root
      .semitones_to(result.chosen.tonic())
    == result.capo

  // Moving the capo alone never changes what the band hears.
  claim if signature is none {
    every typed: Chord { typed.rises_to(result.heard(typed), song.given_capo) }
  }

  // Until a key or a capo is chosen, the sheet has the typed pitches, however the key was read.
  claim if signature is none and capo is none {
    result.capo == song.given_capo and every typed: Chord { typed.rises_to(result.held(typed), 0) }
  }

  written = song.written_key()
  chosen = SongKey { ..written, signature: signature else original_key(song).signature }
  Arrangement { written, chosen, capo: capo else song.given_capo }
}

// A line as the sheet shows it.
pub fn arranged_runs(runs: [Run], arrangement: Arrangement) -> List<Run> {
  claim result.size == runs.size
  claim every i, run in runs {
    result[i].text == run.text
      and if run.chord() is some(typed) { result[i].chord() == arrangement.held(typed) }
  }

  // An optional chord moves like any other, and no chord gains or loses its parentheses.
  claim every i, run in runs {
    if run.bracket?.sign is some(:chord(typed, is_optional)) {
      result[i].bracket?.sign == Sign.chord(arrangement.held(typed), is_optional)
    }
  }

  // A chord still leads to where it was typed, and whatever isn't a chord is left alone.
  claim every i, run in runs {
    result[i].bracket?.span == run.bracket?.span and if run.chord() is none { result[i] == run }
  }

  runs.map(run => arranged_run(run, arrangement))
}

fn arranged_run(run: Run, arrangement: Arrangement) -> Run {
  bracket = run.bracket else return run
  :chord(typed, is_optional) = bracket.sign else return run
  Run { ..run, bracket: Bracket { ..bracket, sign: :chord(arrangement.held(typed), is_optional) } }
}
