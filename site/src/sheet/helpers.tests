import ../guitar/arrangement { Arrangement }
import ./arranging { arranged_runs }
import ./lyric { Run }
import ./playing { play }
import ./song { Song }

// Each lyric line as the sheet shows it, with the repeats.
pub fn shown_lines(song: Song, arrangement: Arrangement) -> List<List<Run>> {
  play(song).flat_map(section => section.lines).filter_map(played => {
    :lyric(runs, _) = played.line else return none
    arranged_runs(runs, played.passage, arrangement)
  })
}
