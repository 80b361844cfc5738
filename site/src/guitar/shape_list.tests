import ../music/helpers { chord_named }
import ./diagram { describe_frets, frets_shown, presses }

fn sound_named(name: Str) -> Sound { sound_of(chord_named(name)) }

fn frets_of(name: Str) -> Text? {
  found = try find_shape(sound_named(name))
  describe_frets(found).replace(" ", "")
}

test "a chord gets the shape that a guitarist would reach for" {
  expect frets_of("C") == "x32010"
  expect frets_of("Bm") == "x24432"
  expect frets_of("Ab") == "466544"
  expect frets_of("G#") == "466544"
  expect frets_of("Dsus") == "xx0233"
  expect frets_of("D/F#") == "2x0232"
}

test "every built-in shape plays the chord that it's listed as" {
  for listed in shapes { expect plays_with_bass_lowest(listed.frets, 0, listed.sound) }
}

test "every quality has a shape on every root" {
  root = each(0..12)
  expect find_shape(Sound { root, kind: :known(each(Quality.all)), bass: root }) is not none
}

test "a wrong note, a missing note or the wrong bass isn't the chord" {
  c_major = sound_named("C")
  expect plays_with_bass_lowest([none, 3, 2, 0, 1, 0], 0, c_major)
  expect plays_with_bass_lowest([none, 0, 2, 2, 2, 0], 3, c_major)
  expect not plays_with_bass_lowest([none, 3, 2, 0, 1, 0], 1, c_major)
  expect not plays_with_bass_lowest([none, 3, 2, 3, 1, 3], 0, c_major)
  expect not plays_with_bass_lowest([none, 3, 5, 5, none, none], 0, c_major)
  expect not plays_with_bass_lowest([0, 3, 2, 0, 1, 0], 0, c_major)
  expect not plays_with_bass_lowest([none; 6], 0, c_major)
}

test "a slash chord has its bass, even one from outside the chord" {
  expect plays_with_bass_lowest([none, none, 0, 0, 1, 0], 0, sound_named("C/D"))
  expect not plays_with_bass_lowest([none, none, 0, 0, 1, 0], 0, sound_named("C/E"))
  expect not plays_with_bass_lowest([none, 3, 0, 0, 1, 0], 0, sound_named("C/D"))
}

fn is_played_by(name: Str, digits: Str) -> Bool {
  var frets: Frets = [none; 6]
  for string in 0..6 {
    if digits[string].to_digit(10) is some(fret) { frets[string] = fret }
  }

  plays_with_bass_lowest(frets, 0, sound_named(name))
}

test "a chord of another kind is played by the shapes that guitarists know it by" {
  known = """
    C2 x30033, C2 x32033, Dadd11 x54035, Dadd11 x54030, Dadd4add9 x54030, G4 320013, G* 355433
    E7#9 076780, E7b9 020101, Cmaj9 x3243x, Em9 020002, Bm11 x20220, F#m11 2x2200, G13 3x3455
    C6/9 x32233, A7sus2 x02000, Am(maj7) x02110, AmM7 x02110, C7#5 x3x354, C7+ x3x354, E7alt 0x0111
    Fmaj7#11 1x2200, Am(add9) x02410, D2/F# 2x0230, G11 3x3211, Am(b6) x03210, C7b5 x3435x
    """

  for entry in known.split_in(ascii_set(",\n")) {
    [name, digits] = entry.words().list() else panic("not a name and frets")
    expect (name, is_played_by(name, digits)) == (name, true)
  }
}

test is_played_by {
  "C2", "022100"     => false
  "C2", "x30034"     => false
  "C2", "330033"     => false
  "Dadd11", "xx0231" => false
  "Am9", "x02220"    => false
  "G*", "320001"     => false
  "C2/E", "0x0033"   => false
}

test "every shape fits in its diagram" {
  for listed in shapes {
    expect presses(listed).all(press => 0 <= press.row < frets_shown)
  }
}

test "every finger of a listed shape is drawn as one press" {
  for listed in shapes {
    expect presses(listed).size == Set.of(listed.fingers.filter(finger => finger > 0)).size
  }
}

test "a hand can hold every shape, and an easy one has no barre" {
  for held in shapes {
    for string in 0..6 {
      fret = held.frets[string] else 0
      finger = held.fingers[string]
      expect (finger == 0) == (fret == 0)
      for other in 0..6 {
        if other == string or finger == 0 { continue }
        if held.fingers[other] == finger { expect held.frets[other] == fret and not held.is_easy }
        if held.fingers[other] > finger { expect (held.frets[other] else 0) >= fret }
      }
    }
  }
}

test "the easy shapes are the open chords with no barre, but for one stretch" {
  for listed in shapes {
    has_barre = presses(listed).any(press => press.first != press.last)
    frets = describe_frets(listed)
    is_easy = listed.frets.has(0) and not has_barre and frets != "4 x 2 4 0 0"
    expect (frets, listed.is_easy) == (frets, is_easy)
  }
}

test "a chord that has an easy shape gets that one" {
  for listed in shapes.filter(shape => shape.is_easy) { expect find_shape(listed.sound) == listed }
}
