// The built-in fingerings. Each is a chord's name, then its frets, and then its fingers, from the
// thickest string to the thinnest.
import ../music/chord { Chord }
import ../music/note { Pitch }
import ../music/quality { Quality }
import ./shape {
  Finger, Fret, Frets, Shape, Sound, is_open_chord, plays_with_bass_lowest, sound_of,
}

// Open chords, which need no barre.
const easy_shapes = """
  C x32010 032010, D xx0232 000132, E 022100 023100, G 320003 210003, A x02220 001230
  Dm xx0231 000231, Em 022000 023000, Am x02210 002310
  C7 x32310 032410, D7 xx0212 000213, E7 020100 020100, G7 320001 320001
  A7 x02020 002030, B7 x21202 021304
  Cmaj7 x32000 032000, Dmaj7 xx0222 000123, Emaj7 021100 031200, Fmaj7 xx3210 003210
  Gmaj7 320002 320001, Amaj7 x02120 002130
  Em7 020000 020000, Am7 x02010 002010, Bm7 x20202 010203
  Csus2 x30013 030014, Dsus2 xx0230 000130, Fsus2 xx3013 003014, Asus2 x02200 001200
  Csus4 x33013 023014, Dsus4 xx0233 000134, Esus4 022200 023400, Gsus4 3x0013 300014
  Asus4 x02230 001230, D7sus4 xx0213 000214, E7sus4 020200 020300, A7sus4 x02030 002030
  C6 x32210 042310, D6 xx0202 000102, E6 022120 023140, G6 320000 210000
  Dm6 xx0201 000201, Em6 022020 012030, Am6 x02212 002314
  Cadd9 x32030 021030, Eadd9 022102 023104, Gadd9 3x0203 200103
  Aadd9 x02420 001420, E9 020102 020103, G9 3x0201 300201
  D5 xx023x 000130, E5 022xxx 012000, G5 3x0033 200034, A5 x022xx 001200
  C/E 032010 032010, C/G 332010 342010, D/F# 2x0232 100243, D/A x00232 000132
  G/B x20003 010003, G/D xx0003 000003, A/E 002220 001230, E/B x22100 023100
  Am/C x32210 042310, Am/E 002210 002310, Dm/A x00231 000231, Em/B x22000 023000
  Em/G 322000 312000, Am7/G 302010 302010, D7/F# 2x0212 200314
  """

// Other chords near the nut, which take a small barre or a stretch.
const harder_shapes = """
  Dm7 xx0211 000211, A6 x02222 001111, A/C# x42220 031110, E/G# 4x2400 301400
  F/C x33211 034211, F/A x03211 003211
  """

// These have no open strings, so they can slide along the neck. Each is given at its lowest place.
const movable_shapes = """
  F 133211 134211, Bb x13331 012341, Eb xx1343 001243
  Fm 133111 134111, Bbm x13321 013421
  F7 131211 131211, Bb7 x13131 013141, Fm7 131111 131111, Bbm7 x13121 013121
  Fmaj7 1x221x 103420, Bbmaj7 x13231 013241
  Fsus4 133311 123411, Bbsus4 x13341 012341, Bbsus2 x13311 013411
  F7sus4 131311 131411, Bb7sus4 x13141 013141
  Bb6 x13333 013333, Eb6 xx1313 001314, F#m6 2x122x 201340, Ebm6 xx1312 001312
  Fadd9 xx3213 003214, B9 x21222 021333, F9 131213 131214
  F5 133xxx 134000, Bb5 x133xx 013400, Faug xx3221 004231, C#aug x4322x 032110
  Bbdim x1232x 012430, Ebdim xx1242 001243, Ebdim7 xx1212 001324, Bdim7 x2313x 023140
  Bbm7b5 x1212x 013240, F#m7b5 2x221x 203410
  Ab/C x3111x 031110, Db/F xx3121 003121, Bb/F 113331 112341, F/C x33211 034211
  C#m/E xx2124 002134, Bbm/F 113321 113421
  """

const shapes = list_shapes()

pub fn find_shape(sound: Sound) -> Shape? {
  claim if result is some(shape) { plays_with_bass_lowest(shape.frets, 0, sound) }

  if sound.kind is :other(_) { return none }

  // The notes are checked here, so that a slip in the lists above can never be drawn.
  shapes.first_where(
    shape => shape.sound == sound and plays_with_bass_lowest(shape.frets, 0, sound)
  )
}

// A proof can't read the lists, so the build tries every case for it.
const is_complete: Bool = Quality.all.all(is_on_every_root)
const is_in_tune: Bool = shapes.all(shape => plays_with_bass_lowest(shape.frets, 0, shape.sound))

// Of the known qualities only a slash chord can be missing, and none that's listed is turned away.
claim is_complete and is_in_tune

fn is_on_every_root(quality: Quality) -> Bool {
  every root in 0..12 {
    find_shape(Sound { root, kind: :known(quality), bass: root }) is not none
  }
}

// The shapes to prefer come first.
fn list_shapes() -> List<Shape> {
  var all = read_shapes(easy_shapes, true) + read_shapes(harder_shapes, false)
  movable = read_shapes(movable_shapes, false)
  for distance in 0..12 { all.append(movable.map(shape => slide(shape, distance))) }
  all
}

fn slide(shape: Shape, distance: Pitch) -> Shape {
  var frets = shape.frets
  for edit fret in frets { fret = fret.map(at => at + distance) }
  Shape { ..shape, frets, sound: shape.sound.moved(distance), is_easy: false }
}

fn read_shapes(list: Str, is_easy: Bool) -> List<Shape> {
  entries = list.split_in(ascii_set(",\n"))
  entries.map(entry => read_shape(entry, is_easy) else panic("a built-in shape is mistyped"))
}

fn read_shape(entry: Str, is_easy: Bool) -> Shape? {
  [name, fret_digits, finger_digits] = entry.words().list() else return none
  var frets: Frets = [none; 6]
  var fingers: [Finger; 6] = [0; 6]
  for string in 0..6 {
    if fret_digits[string] != 'x' { frets[string] = try fret_digits[string].to_digit(10) }
    fingers[string] = try finger_digits[string].to_digit(10)
  }

  if is_easy and not is_open_chord(frets, fingers) { return none }
  Shape { sound: sound_of(try Chord.parse(name)), frets, fingers, is_easy }
}
