test "a chord that can be drawn has the third that it's drawn with" {
  quality = each(Quality.all)
  for suffix in quality.suffixes.split('|') {
    expect third_of(suffix) == quality.needed_tones.first_where(tone => tone is 3 | 4)
  }
}

test "a chord that can't be drawn may have a third too" {
  for suffix in ["13", "maj9", "7#9", "+5", "6/9", "add4", "add13", "7no5", "sus4(add3)"] {
    expect third_of(suffix) == 4
  }

  for suffix in ["m9", "mMaj7", "madd9", "-11", "m7omit5"] { expect third_of(suffix) == 3 }
  for suffix in ["maj7sus2", "m7sus4", "(5)", "5*", "5add9", "2", "4", "7(no3)", "omit(3)"] {
    expect third_of(suffix) is none
  }
}

test "each other way to write a kind of chord means the usual one" {
  (usual, others) = each(
    ("", "maj M"),
    ("m", "min -"),
    ("sus4", "sus"),
    ("m6", "min6"),
    ("maj7", "Maj7 M7 Δ Δ7"),
    ("m7", "min7 -7"),
    ("7sus4", "7sus"),
    ("add9", "add2 (add9)"),
    ("aug", "+"),
    ("dim", "°"),
    ("dim7", "°7 o7"),
    ("m7b5", "m7(b5) m7-5 ø ø7"),
  )

  for other in others.words() {
    expect is_suffix(other) and quality_of(other) is some(kind) and quality_of(usual) == kind
  }
}

test "the loose reading of a name allows all the notes that the exact one does" {
  quality = each(Quality.all)
  for suffix in quality.suffixes.split('|') {
    for tone in 0..12 { expect could_have(suffix, tone) or not quality.allows(tone) }
  }
}
