// Works out what a chord diagram shows for a shape.
import ./shape { Finger, Shape, StringIndex }

pub const frets_shown = 4

// One finger, across one string or, for a barre, several. The diagram's top row is 0.
pub data Press { finger: Finger, row: Int, key first: StringIndex, last: StringIndex }

// A shape is drawn from the nut if it fits there.
pub fn top_fret(shape: Shape) -> Int {
  held = shape.frets.filter_map(fret => fret).filter(fret => fret > 0)
  if held.all(fret => fret <= frets_shown) { 1 } else { held.min() else 1 }
}

pub fn fits_diagram(shape: Shape) -> Bool {
  shape.frets.all(fret => fret is not some(number) or number < top_fret(shape) + frets_shown)
}

pub fn presses(shape: Shape) -> List<Press> {
  var found = List<Press>()
  for string, finger in shape.fingers {
    fret = shape.frets[string] else continue
    if fret == 0 { continue }
    if found.find_where(press => can_reach(press, string, shape)) is some(at) {
      found[at].last = string
    } else {
      found.push(Press { finger, row: fret - top_fret(shape), first: string, last: string })
    }
  }

  found
}

// A barre is one known finger at one fret, and would silence any lower note beneath it.
fn can_reach(press: Press, string: StringIndex, shape: Shape) -> Bool {
  fret = press.row + top_fret(shape)
  press.finger != 0
    and press.finger == shape.fingers[string]
    and shape.frets[string] == fret
    and shape.frets[press.first..string].all(under => under is not some(held) or held >= fret)
}

// The frets as guitarists write them, such as "x 3 2 0 1 0".
pub fn describe_frets(shape: Shape) -> Text {
  shape.frets.map(fret => if fret is some(number) { "{number}" } else { "x" }).join(" ")
}
