import test_tabs { css }
import ../helpers { chords, facts, open_with }

with test_tabs

test "the frets are ranked by their easy shapes, in the chosen key" {
  tab = open_with("[G]a [C]b [D]c [Em]d [G]e")
  tab.type("Key", "B♭ major")
  expect tab.texts(css(".capos .summary")) == [
    "Capo 3 G shapes Best 4 of 4 easy",
    "Capo 1 A shapes 3 of 4 easy",
    "Capo 5 F shapes 2 of 4 easy",
    "Capo 6 E shapes 2 of 4 easy",
    "No capo B♭ shapes 0 of 4 easy",
    "Capo 2 A♭ shapes 0 of 4 easy",
    "Capo 4 F♯ shapes 0 of 4 easy",
    "Capo 7 E♭ shapes 0 of 4 easy",
  ]

  expect tab.texts(css("[data-fret='5'] .easy")) == ["C", "Dm"]
}

test "a capo changes the shapes, and not the key" {
  tab = open_with("[Bb]a [F/A]b [Gm]c [Bb]d")
  tab.click(css("button[data-fret='3']"))
  expect chords(tab) == "G D/F♯ Em G"
  expect facts(tab) == ["Key of B♭ major", "Capo 3, with G shapes"]
  expect tab.texts(css("figure small")) == ["sounds B♭", "sounds F/A", "sounds Gm"]
  expect tab.name_of(css("figure:first-child svg")) == "G: 3 2 0 0 0 3"
  tab.type("Key", "C major")
  expect chords(tab) == "A E/G♯ F♯m A"
  tab.click(css(".neck [data-fret='0']"))
  expect chords(tab) == "C G/B Am C"
  expect tab.texts(css(".capos [aria-pressed=true] b")) == ["No capo"]
}

test "the capo is drawn on the fret that was chosen" {
  tab = open_with("[G]a")
  tab.set_reduced_motion(true)
  for number in 0..=7 {
    tab.click(css("button[data-fret='{number}']"))
    fret = tab.bounding_box(css(".neck [data-fret='{number}']"))
    clamp = tab.bounding_box(css(".clamp"))
    expect fret.x < clamp.x and clamp.x + clamp.width < fret.x + fret.width
  }
}

test "a capo in the text means that its chords are shapes" {
  tab = open_with("\{capo: 2}\n[G]a [C]b [G]c")
  expect chords(tab) == "G C G" and tab.value("Key") == "A"
  tab.click(css("button[data-fret='0']"))
  expect chords(tab) == "A D A"
}

test "no fret is called the best when none helps" {
  tab = open_with("[Cdim7]a")
  expect tab.texts(css(".capos .summary"))[0] == "No capo Cm shapes 0 of 1 easy"
}
