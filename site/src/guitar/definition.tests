import ../music/helpers { chord_named }
import ./diagram { describe_frets }
import ./shape_list { find_shape }

// The frets, the fingers and whether it's easy, or else why it can't be used.
fn outcome(definition: Str) -> Text {
  var own = OwnShapes()
  own.define(definition) catch refusal { return refusal.reason }
  shape = own.get(sound_of(chord_named(definition.cut(' ').0))) else panic("it wasn't kept")
  fingers = shape.fingers.map(finger => "{finger}").join("")
  "{describe_frets(shape)}, {fingers}, {if shape.is_easy { "easy" } else { "hard" }}"
}

test "both forms are read" {
  (definition, expected) = each(
    ("G 320033", "3 2 0 0 3 3, 000000, easy"),
    ("C2   X30033", "x 3 0 0 3 3, 000000, easy"),
    ("Dadd11 frets N 5 4 0 3 5", "x 5 4 0 3 5, 000000, easy"),
    ("D/C frets -1 3 x 2 3 2", "x 3 x 2 3 2, 000000, hard"),
    ("A base-fret 5 frets 1 3 3 2 1 1 fingers 1 3 4 2 1 1", "5 7 7 6 5 5, 134211, hard"),
    ("A Base-Fret 5 FRETS x 0 3 2 1 0 Fingers x - 3 2 1 N", "x 0 7 6 5 0, 003210, easy"),
    ("D frets 10 12 12 11 10 10", "10 12 12 11 10 10, 000000, hard"),
    ("C base-fret 20 frets 1 3 3 2 1 1", "20 22 22 21 20 20, 000000, hard"),
    ("D base-fret 20 frets 3 5 5 4 3 3", "22 24 24 23 22 22, 000000, hard"),
    ("Em11 000000", "0 0 0 0 0 0, 000000, easy"),
  )

  expect outcome(definition) == expected
}

test "it's easy if a string is open, at most four are held, and no finger holds two" {
  (definition, expected) = each(
    ("G frets 3 2 0 0 3 3 fingers 2 1 0 0 3 4", "210034, easy"),
    ("G frets 3 2 0 0 3 3 fingers 2 1 0 0 3 3", "210033, hard"),
    ("G frets 3 2 0 0 3 3 fingers 2 1 1 1 0 0", "210000, easy"),
    ("G5 355033", "000000, hard"),
    ("F xx3211", "000000, hard"),
    ("E/G# 4x2400", "000000, easy"),
  )

  expect outcome(definition).ends_with(expected)
}

test "one that can't be read says how to type it" {
  definition = each(
    "",
    "G",
    "G 32003",
    "G 3200333",
    "G 32oo33",
    "G 3200é",
    "G 3 2 0 0 3 3",
    "G 320033 210034",
    "G frets 3 2 0 0 3",
    "G frets 3 2 0 0 3 3 3",
    "G frets 3 2 0 0 3 -2",
    "G frets 3 2 0 0 3 99999999999999999999",
    "G base-fret 1",
    "G base-fret frets 3 2 0 0 3 3",
    "G fingers 2 1 0 0 3 4",
  )

  expect outcome(definition) == unreadable
}

test "one that can't be used says why" {
  (definition, reason) = each(
    ("Chorus 320033", "“Chorus” isn't a chord name."),
    ("G xxxxxx", "It plays no string."),
    ("G 320007", "It doesn't fit the diagram's 4 frets."),
    ("G 3x0007", "It doesn't fit the diagram's 4 frets."),
    ("G base-fret 0 frets 3 2 0 0 3 3", "Give the base fret as a number from 1 to 20."),
    ("G base-fret 21 frets 3 2 0 0 3 3", "Give the base fret as a number from 1 to 20."),
    ("Eb base-fret 20 frets 4 6 6 5 4 4", "It goes past fret 24."),
    ("G base-fret 2 frets 0 0 0 0 0 9223372036854775807", "It goes past fret 24."),
    ("G frets 3 2 0 0 3 3 fingers", unreadable_fingers),
    ("G frets 3 2 0 0 3 3 fingers 2 1 0 0 3", unreadable_fingers),
    ("G frets 3 2 0 0 3 3 fingers 2 1 0 0 3 5", unreadable_fingers),
    ("G frets 3 2 0 0 3 3 fingers T 1 0 0 3 4", unreadable_fingers),
    ("G x32010", "It sounds C, which isn't a note of G."),
    ("Dadd11 xx0231", "It sounds F, which isn't a note of Dadd11."),
    ("G 3x0033", "It has no B, which G needs."),
    ("Cm x355xx", "It has no E♭, which Cm needs."),
    ("C/C 332010", "Its lowest note has to be C, or it's another chord."),
    ("D/F# xx0232", "Its lowest note has to be F♯, or it's another chord."),
  )

  expect outcome(definition) == reason
}

test "a chord keeps the first definition that can be used, by any of its names" {
  var own = OwnShapes()
  expect own.define("A#m 68866") fails Unusable { .. }
  own.define("A#m 688666")
  expect own.define("{each("A#m", "B♭min", "Bbm/Bb")} x13321") fails Unusable { .. }
  expect own.get(sound_of(chord_named("Bb-")))?.frets == [6, 8, 8, 6, 6, 6]
  expect own.get(sound_of(chord_named("Bbm/F"))) is none
}

test "any listed shape can be typed from any base fret below it" (root: Note, base: BaseFret) {
  chord = Chord { root, suffix: each("", "m7", "dim7", "9") }
  listed = find_shape(sound_of(chord)) else panic("it isn't listed")
  from = min(base, listed.frets.filter_map(fret => fret).filter(fret => fret > 0).min() else 20)
  frets = listed.frets.map(fret => match fret {
    none => "N"
    some(0) => "0"
    some(number) => "{number - from + 1}"
  })

  fingers = listed.fingers.map(finger => "{finger}")
  typed = "base-fret {from} frets {frets.join(" ")} fingers {fingers.join(" ")}"
  expect read_shape(chord, typed) == listed
}

test "any text is read or refused" (text: Text) {
  var own = OwnShapes()
  own.define(each("", "G ", "G frets ", "G frets 3 2 0 0 3 3 fingers ") + text) catch refusal {
    expect not refusal.reason.is_empty()
  }
}
