test "a chord that can be drawn has the third that it's drawn with" {
  quality = each(Quality.all)
  for suffix in quality.suffixes.split('|') {
    expect third_of(suffix) == quality.needed_tones.first_where(tone => tone is 3 | 4)
  }
}

test "a chord that can't be drawn may have a third too" {
  for suffix in ["13", "maj9", "7#9", "+5", "6/9", "add4", "add13", "7no5", "sus4(add3)"] {
    expect third_of(suffix) == 4
  }

  for suffix in ["m9", "mMaj7", "madd9", "-11", "m7omit5"] { expect third_of(suffix) == 3 }
  for suffix in ["maj7sus2", "m7sus4", "(5)", "5*", "5add9", "2", "4", "7(no3)", "omit(3)"] {
    expect third_of(suffix) is none
  }
}

test "the three readings of a third differ on some names" {
  (suffix, is_minor, played, allowed): (Str, Bool, Pitch?, Pitch) =
    each(("m9", true, 3, 3), ("2", false, none, 4), ("(m9)", false, 3, 3), ("*m9", false, 3, 4))

  expect has_minor_third(suffix) == is_minor and third_of(suffix) == played
  expect [3, 4].filter(tone => kind_named(suffix).allows(tone)) == [allowed]
}

test "each other way to write a kind of chord means the usual one" {
  (usual, others) = each(
    ("", "maj M"),
    ("m", "min -"),
    ("sus4", "sus"),
    ("m6", "min6"),
    ("maj7", "Maj7 M7 Δ Δ7"),
    ("m7", "min7 -7"),
    ("7sus4", "7sus"),
    ("add9", "add2 (add9)"),
    ("aug", "+"),
    ("dim", "°"),
    ("dim7", "°7 o7"),
    ("m7b5", "m7(b5) m7-5 ø ø7"),
  )

  for other in others.words() {
    expect is_suffix(other) and quality_of(other) is some(kind) and quality_of(usual) == kind
  }
}

test "the loose reading of a name allows all the notes that the exact one does" {
  quality = each(Quality.all)
  for suffix in quality.suffixes.split('|') {
    for tone in 0..12 { expect could_have(suffix, tone) or not quality.allows(tone) }
  }
}

// Names, by the sevenths that they call for. A "+" beside a 7 may raise either it or the fifth.
const names_by_sevenths = [
  ("", "add11 add13 madd9 m(add9) add(11) add9add11 add9#11 addb9 add#11 sus4add9 2 4 * 5add9"),
  ("", "6/9 69 m6/9 6add9 6(9) 6/9#11 (9) m(11) majadd9 M6 Maj6/9 maj* 9no7 13(omit7) maj9no7"),
  ("flat", "11 13 m9 m11 -9 +9 aug9 9sus4 7b9 7#9 7(b13) 7/9 7add11 9add13 7no5 9(no3) alt 7alt"),
  ("flat", "7+5 7+9 7+11 7#11 m7b5(11) ø9 m(b7) add7 dim(b7) 7sus2 7* m(7) min11"),
  ("major", "maj9 Maj9 M9 Δ9 maj13 maj7#11 Δ#11 maj7sus2 maj7add13 maj7+ +maj7 7M 7M(9) M7b5"),
  ("major", "m(maj7) mMaj7 mM7 -Δ7 m(maj9) m9(maj7) mM m(maj) m#7 madd(M7) dim(maj7) maj7alt"),
  ("flat major", "+7 7+ m+7 7+(9)"),
]

test "any name allows just the sevenths that it calls for" {
  (sevenths, suffixes) = each(names_by_sevenths)
  for suffix in suffixes.words() {
    kind = kind_named(suffix)
    expect is_suffix(suffix)
      and (suffix, kind.allows(10), kind.allows(11))
        == (suffix, sevenths.contains("flat"), sevenths.contains("major"))
  }
}

test "a diminished chord only has a diminished seventh if its name does" {
  (suffix, sevenths): (Str, List<Pitch>) = each(
    ("dim*", []),
    ("°add9", []),
    ("dim(maj7)", [11]),
    ("dim9", [9]),
    ("o7(b13)", [9]),
    ("dim7(maj7)", [9, 11]),
  )

  expect [9, 10, 11].filter(tone => kind_named(suffix).allows(tone)) == sevenths
}

type Addition = Int where it is 2 | 4 | 9 | 11 | 13

test "adding notes to a kind of chord changes none of its sevenths" (
  quality: Quality,
  additions: List<(Addition, Bool)>,
) {
  added = additions.map(((number, is_enclosed)) => {
    if is_enclosed { "(add{number})" } else { "add{number}" }
  })

  for suffix in quality.suffixes.split('|') {
    kind = kind_named(suffix + added.join(""))
    expect kind.allows(10) == quality.allows(10) and kind.allows(11) == quality.allows(11)
  }
}
