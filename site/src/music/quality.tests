test "a chord that can be drawn has the third that it's drawn with" {
  quality = each(Quality.all)
  for suffix in quality.suffixes.split('|') {
    expect third_of(suffix) == quality.needed_tones.first_where(tone => tone is 3 | 4)
  }
}

test "a chord that can't be drawn may have a third too" {
  for suffix in ["13", "maj9", "7#9", "+5", "6/9", "add4", "add13", "7no5", "sus4(add3)"] {
    expect third_of(suffix) == 4
  }

  for suffix in ["m9", "mMaj7", "madd9", "-11", "m7omit5"] { expect third_of(suffix) == 3 }
  for suffix in ["maj7sus2", "m7sus4", "(5)", "5*", "5add9", "2", "4", "7(no3)", "omit(3)"] {
    expect third_of(suffix) is none
  }
}
