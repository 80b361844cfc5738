// Works out what a chord diagram shows for a shape.
import ./shape { Finger, Shape, StringIndex }

pub const frets_shown = 4

// One finger, across one string or, for a barre, several. The diagram's top row is 0.
pub data Press { key finger: Finger, row: Int, first: StringIndex, last: StringIndex }

// A shape is drawn from the nut if it fits there.
pub fn top_fret(shape: Shape) -> Int {
  held = shape.frets.filter_map(fret => fret).filter(fret => fret > 0)
  if held.all(fret => fret <= frets_shown) { 1 } else { held.min() else 1 }
}

pub fn presses(shape: Shape) -> List<Press> {
  var by_finger = Map<Finger, Press>()
  for string, finger in shape.fingers {
    fret = shape.frets[string] else continue
    if fret == 0 { continue }
    press = Press { finger, row: fret - top_fret(shape), first: string, last: string }
    by_finger.get_or_insert(finger, press).last = string
  }

  by_finger.values()
}

// The frets as guitarists write them, such as "x 3 2 0 1 0".
pub fn describe_frets(shape: Shape) -> Text {
  shape.frets.map(fret => if fret is some(number) { "{number}" } else { "x" }).join(" ")
}
