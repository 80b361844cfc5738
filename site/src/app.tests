import test_tabs { css, open_tab, role }
import ./helpers { open_with, source }

with test_tabs

test "every part fits a phone" {
  tab = open_tab("/")
  tab.resize(340, 700)
  for part in Part.all {
    tab.click(role(:tab, part.label))
    expect not tab.overflows_horizontally(css("html, .top-bar, .desk, .tools"))
  }
}

test "on a phone, tapping a chord turns to it in the text" {
  tab = open_with("[C]a [F]b [C]c")
  tab.resize(390, 800)
  expect not tab.is_visible(source)
  tab.tap(css(".chord", text: "F"))
  tab.press("backspace")
  expect tab.value(source) == "[C]a b [C]c"
}

test "a printout has the whole sheet and nothing else" {
  tab = open_tab("/")
  if each(false, true) {
    tab.resize(390, 800)
    tab.click(role(:tab, "Text"))
  }

  rest = css(".top-bar, .editor, .tools, [role=tab]")
  expect tab.is_visible(rest)
  tab.set_printing(true)
  expect not tab.is_visible(rest)
  expect tab.bounding_box(css(".paper")) == tab.bounding_box(css(".app"))
}
