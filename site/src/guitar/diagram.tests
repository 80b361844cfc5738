import ../music/helpers { chord_named }
import ./shape { Frets, sound_of }

fn shape_with(frets: Frets, fingers: [Finger; 6]) -> Shape {
  Shape { sound: sound_of(chord_named("G")), frets, fingers, is_easy: false }
}

// Each press's finger, and the strings that it spans.
fn drawn(frets: Frets, fingers: [Finger; 6]) -> Text {
  presses(shape_with(frets, fingers))
    .map(press => "{press.finger}:{press.first}-{press.last}")
    .join(" ")
}

test drawn {
  [3, 2, 0, 0, 3, 3], [0, 0, 0, 0, 0, 0]       => "0:0-0 0:1-1 0:4-4 0:5-5"
  [3, 2, 0, 0, 3, 3], [2, 1, 0, 0, 2, 2]       => "2:0-0 1:1-1 2:4-5"
  [3, 2, 0, 0, 0, 3], [1, 1, 0, 0, 0, 0]       => "1:0-0 1:1-1 0:5-5"
  [5, 7, 7, 6, 5, 5], [1, 3, 4, 2, 1, 1]       => "1:0-5 3:1-1 4:2-2 2:3-3"
  [5, none, 5, 5, 5, none], [1, 0, 1, 1, 1, 0] => "1:0-4"
}

type LowFret = Int where 0 <= it <= 6

test "whatever the fingers, each string sounds at the highest dot that's drawn on it" (
  strings: [(LowFret?, Finger); 6],
) {
  var frets: Frets = [none; 6], fingers: [Finger; 6] = [0; 6]
  for string, (fret, finger) in strings {
    if fret is some(number) { frets[string] = number }
    fingers[string] = finger
  }

  shape = shape_with(frets, fingers)
  for string, typed in frets {
    fret = typed else continue
    over = presses(shape).filter(press => press.first <= string <= press.last)
    expect (over.map(press => press.row + top_fret(shape)).max() else 0) == fret
    expect fret == 0 or over.any(press => press.finger == fingers[string])
  }
}
