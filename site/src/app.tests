import test_tabs { css, open_tab, role }
import ./helpers { chords, open_with, source }

with test_tabs

test "every part fits a phone" {
  tab = open_tab("/")
  tab.resize(340, 700)
  for part in Part.all {
    tab.click(role(:tab, part.label))
    expect not tab.overflows_horizontally(css("html, .top-bar, .desk, .tools"))
  }
}

test "on a phone, tapping a chord turns to it in the text" {
  tab = open_with("[C]a [F]b [C]c")
  tab.resize(390, 800)
  expect not tab.is_visible(source)
  tab.tap(css(".chord", text: "F"))
  tab.press("backspace")
  expect tab.value(source) == "[C]a b [C]c"
}

test "a printout has the whole sheet and nothing else" {
  tab = open_tab("/")
  if each(false, true) {
    tab.resize(390, 800)
    tab.click(role(:tab, "Text"))
  }

  rest = css(".top-bar, .editor, .tools, [role=tab]")
  expect tab.is_visible(rest)
  tab.set_printing(true)
  expect not tab.is_visible(rest)
  expect tab.bounding_box(css(".paper")) == tab.bounding_box(css(".app"))
}

test "the shortcuts work, but not while typing" {
  tab = open_with("[C]")
  tab.press("u")
  expect tab.value(source) == "[C]u" and chords(tab) == "C"
  tab.press_in("Help", "r")
  for letter in ["u", "u", "u", "d"] { tab.press(letter) }
  expect chords(tab) == "D" and tab.is_visible("Done")
  tab.press("escape")
  tab.press("?")
  expect tab.is_visible("Typing a song")
  tab.click("Close")
  expect tab.is_visible(source) and not tab.is_visible("Typing a song")
}

test "Tab reaches the sheet's scrolling box on every screen, even with no chord in it" {
  tab = open_with("la\n".repeat(100))
  tab.resize(each(390, 1280), 800)
  if each(false, true) { tab.click("Rehearse") }
  for _ in 0..30 {
    if tab.count(css(".desk:focus")) == 1 { break }
    if tab.count(css("#source:focus")) == 1 { tab.press("escape") }
    tab.press("tab")
  }

  expect tab.is_focused(css(".desk"))
}

test "random use breaks nothing" {
  set_time_limit(120s)
  open_tab("/").run_random_steps(80)
}
