import test_tabs { BrowserTab, css, open_tab, wait }
import ../helpers { open_with, source }

with test_tabs

fn open_rehearsal() -> BrowserTab {
  tab = open_tab("/")
  tab.set_frame_rate(10)
  tab.click("Rehearse")
  tab
}

fn sheet_top(tab: BrowserTab) -> F64 { tab.bounding_box(css(".paper")).y }

test "the sheet scrolls at the chosen speed until it's paused" {
  tab = open_rehearsal()
  start = sheet_top(tab)
  tab.type("Speed", "5")
  tab.click("Scroll")
  wait(10s)
  tab.click("Pause")
  wait(5s)
  expect 48.0 <= start - sheet_top(tab) <= 52.0
}

test "scrolling stops at the end, and starts again from the top" {
  tab = open_rehearsal()
  tab.type("Speed", "60")
  tab.click("Scroll")
  wait(30s)
  expect sheet_top(tab) < -500.0
  tab.click("Scroll")
  wait(300ms)
  expect sheet_top(tab) > 0.0
}

test "leaving in the middle of a scroll brings back the editor" {
  tab = open_rehearsal()
  expect not tab.is_visible(source)
  tab.click("Scroll")
  tab.click("Done")
  expect tab.is_visible(source) and tab.is_focused("Rehearse")
  tab.click("Rehearse")
  expect tab.is_visible("Scroll")
}

test "a stray tap on a chord doesn't end the rehearsal" {
  tab = open_rehearsal()
  tab.hover(css(".fingerings + section .lyric:first-of-type .chord", text: "Dm"))
  tab.pointer_down()
  tab.pointer_up()
  expect tab.is_visible("Done")
}

test "a rehearsal's sheet takes the focus, so that the keys can scroll it" {
  tab = open_with("la\n".repeat(100))
  tab.click("Rehearse")
  tab.press("shift+tab")
  expect tab.is_focused(css(".desk"))
}
