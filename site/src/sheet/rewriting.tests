import ../guitar/shape { CapoFret }
import ../music/chord { Chord }
import ../music/keys { Signature }
import ../music/note { Note }
import ./arranging { arrange }

fn heard_pitches(text: Str, signature: Signature?, capo: CapoFret?) -> List<(Int, Int)> {
  read = read_song(text)
  arrangement = arrange(read, signature, capo)
  heard =
    read.brackets().filter_map(bracket => bracket.chord()).map(typed => arrangement.heard(typed))
  heard.map(chord => (Int(chord.root.pitch()), Int(chord.lowest().pitch())))
}

test "the rewritten text sounds as the arrangement did" (
  notes: [(Note, Note?)],
  signature: Signature,
  capo: CapoFret,
) {
  text = notes.map(((root, bass)) => "[{Chord { root, bass }.name()}]é").join(" ")
  rewritten = write_arrangement(text, arrange(read_song(text), signature, capo))
  expect heard_pitches(rewritten, none, none) == heard_pitches(text, signature, capo)
  expect read_song(rewritten).given_capo == capo
}
