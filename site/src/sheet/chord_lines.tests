test "each chord goes in front of the letter that was under it" {
  expect move_into_brackets(" G      C\nAmazing grace\n") == "A[G]mazing [C]grace\n"
  expect move_into_brackets("B♭     F\nété 空 la") == "[B♭]été 空 [F]la"
  expect move_into_brackets("\u{a0}G\tC\nAmazing grace") == "A[G]mazing [C]grace"
}

test "chords with no words under them stay in order" {
  expect move_into_brackets("G     C  D\nla") == "[G]la [C] [D]"
  expect move_into_brackets("G | C x2\nD\nChorus:") == "[G] [|] [C] [x2]\n[D]\nChorus:"
}

test "ordinary lyrics are left alone" {
  text = each("A day in the life\nAm I blue", "[G] [C]\nla", "---\nla", "")
  expect not has_chord_lines(text) and move_into_brackets(text) == text
}
