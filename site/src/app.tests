import test_tabs { css, open_tab, role }
import ./helpers { chords, facts, open_with, source }

with test_tabs

test "README.md's example runs as it's shown" {
  tab = open_tab("/")
  tab.click(role(:button, "New song"))
  tab.press("ctrl+a")
  tab.paste(source, """
    \{title: Amazing Grace}
    \{key: C}

    A[C]mazing grace, how [F]sweet the [C]sound
    That [Am]saved a wretch like [G]me
    """)

  tab.type("Key", "B♭ major")
  expect chords(tab) == "B♭ E♭ B♭ Gm F"
  expect tab.texts(css(".capos .summary"))[0] == "Capo 3 G shapes Best 4 of 4 easy"
  tab.click(css(".capos button[data-fret='3']"))
  expect tab.texts(css("h1")) == ["Amazing Grace"]
  expect facts(tab) == ["Key of B♭ major", "Capo 3, with G shapes"] and chords(tab) == "G C G Em D"
  expect tab.texts(css(".chord + .syllable")) == ["mazing", "sweet", "sound", "saved", "me"]
  expect tab.texts(css("figure:first-child :is(figcaption, small)")) == ["G", "sounds B♭"]
}

test "every part fits a phone" {
  tab = open_tab("/")
  tab.resize(340, 700)
  for part in Part.all {
    tab.click(role(:tab, part.label))
    expect not tab.overflows_horizontally(css("html, .top-bar, .desk, .tools"))
  }
}

test "on a phone, tapping a chord turns to it in the text" {
  tab = open_with("[C]a [F]b [C]c")
  tab.resize(390, 800)
  expect not tab.is_visible(source)
  tab.tap(css(".chord", text: "F"))
  tab.press("backspace")
  expect tab.value(source) == "[C]a b [C]c"
}

test "a printout has the whole sheet and nothing else" {
  tab = open_tab("/")
  if each(false, true) {
    tab.resize(390, 800)
    tab.click(role(:tab, "Text"))
  }

  rest = css(".top-bar, .editor, .tools, [role=tab]")
  expect tab.is_visible(rest)
  tab.set_printing(true)
  expect not tab.is_visible(rest)
  expect tab.bounding_box(css(".paper")) == tab.bounding_box(css(".app"))
}

test "the shortcuts work, but not while typing" {
  tab = open_with("[C]")
  tab.press("u")
  expect tab.value(source) == "[C]u" and chords(tab) == "C"
  tab.press_in("Help", "r")
  for letter in ["u", "u", "u", "d"] { tab.press(letter) }
  expect chords(tab) == "D" and tab.is_visible("Done")
  tab.press("escape")
  tab.press("?")
  expect tab.is_visible("Typing a song")
  tab.click("Close")
  expect tab.is_visible(source) and not tab.is_visible("Typing a song")
}

test "Tab reaches the sheet's scrolling box on every screen, even with no chord in it" {
  tab = open_with("la\n".repeat(100))
  tab.resize(each(390, 1280), 800)
  if each(false, true) { tab.click("Rehearse") }
  for _ in 0..30 {
    if tab.count(css(".desk:focus")) == 1 { break }
    if tab.count(css("#source:focus")) == 1 { tab.press("escape") }
    tab.press("tab")
  }

  expect tab.is_focused(css(".desk"))
}

test "random use breaks nothing" {
  set_time_limit(120s)
  open_tab("/").run_random_steps(80)
}
