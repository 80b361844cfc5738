// Ranks the places for a capo.
import ../music/passage { PlayedChord }
import ./arrangement { Arrangement }
import ./definition { OwnShapes }
import ./shape { CapoFret, highest_capo }

pub data CapoChoice { key fret: CapoFret, easy_count: Size }

pub fn with_capo(arrangement: Arrangement, capo: CapoFret) -> Arrangement {
  claim result.written == arrangement.written and result.chosen == arrangement.chosen
  claim result.capo == capo

  Arrangement { ..arrangement, capo }
}

fn count_easy(arrangement: Arrangement, chords: [PlayedChord], own: OwnShapes) -> Size {
  chords.count(chord => arrangement.fingering(chord, own).is_easy())
}

spec fn is_ranked(choices: [CapoChoice]) -> Bool {
  every i in 1..choices.size {
    choices[i - 1].easy_count > choices[i].easy_count
      or (choices[i - 1].easy_count == choices[i].easy_count
        and choices[i - 1].fret <= choices[i].fret)
  }
}

// The fret that allows the most easy shapes comes first, and a tie goes to the lower one.
pub fn rank_capos(
  arrangement: Arrangement,
  chords: [PlayedChord],
  own: OwnShapes,
) -> List<CapoChoice> {
  claim is_ranked(result) and result.size == highest_capo + 1
  claim every fret: CapoFret { result.any(choice => choice.fret == fret) }
  claim every choice in result {
    choice.easy_count
      == chords.count(chord => with_capo(arrangement, choice.fret).fingering(chord, own).is_easy())
  }

  var choices = List.filled_by(highest_capo + 1, fret => CapoChoice {
    fret,
    easy_count: count_easy(with_capo(arrangement, fret), chords, own),
  })

  choices.sort_by(choice => (-choice.easy_count, choice.fret))
  choices
}
