import test_tabs { BrowserTab, css }
import ../helpers { open_with }

with test_tabs

// The strings and the row that a finger's dot is drawn on, each counted from 0.
fn drawn_press(tab: BrowserTab, finger: Int) -> (Int, Int, Int) {
  [x, y, width] = ["x", "y", "width"].map(name => {
    drawn = tab.attribute(css("[data-finger='{finger}'] rect"), name) else ""
    drawn.to_int() else panic("not a number")
  }) else panic("not three numbers")

  ((x - 11) / 10, (x + width - 21) / 10, (y - 14) / 14)
}

test "an open chord is drawn from the nut, with its open and unplayed strings" {
  tab = open_with("[D]a [D]b")
  expect tab.name_of(css("figure svg")) == "D: x x 0 2 3 2"
  expect tab.attribute(css("circle.open"), "cx") == "36"
  expect tab.count(css(".unplayed[d^='M14 '], .unplayed[d^='M24 ']")) == 2
  expect [1, 2, 3].map(finger => drawn_press(tab, finger)) == [(3, 3, 1), (5, 5, 1), (4, 4, 2)]
  expect ["figure .nut", "circle.open", ".unplayed", ".top-fret"].map(part => tab.count(css(part)))
    == [1, 1, 2, 0]
}

test "a barre chord up the neck says which fret it's on" {
  tab = open_with("[C#m]a")
  expect tab.name_of(css("figure svg")) == "C♯m: x 4 6 6 5 4"
  expect [1, 2, 3, 4].map(finger => drawn_press(tab, finger))
    == [(1, 5, 0), (4, 4, 1), (2, 2, 2), (3, 3, 2)]
  expect tab.texts(css(".top-fret")) == ["4"] and tab.count(css("figure .nut")) == 0
}

test "the diagrams own up to what the list lacks" {
  tab = open_with("[C/D]a [E7#9]b")
  expect tab.texts(css("figcaption")) == ["C/D", "E7♯9"]
  expect tab.name_of(css("figure svg")) == "C: x 3 2 0 1 0"
  expect tab.is_visible("no D bass") and tab.is_visible("No shape in the list")
}

test "a diagram can be strummed twice in a row" {
  tab = open_with("[G]a")
  tab.double_click(css("figure button"))
  expect tab.name_of(css("figure button:focus")) == "G: 3 2 0 0 0 3"
}
