// The browser's own undo and redo, in the text field.
import test_tabs { BrowserTab, role }
import ./helpers { open_with, source }
import ./songbook { new_text }

with test_tabs

// Undoes and then redoes this many steps. Each has to give one of the texts that the song has had.
fn expect_undo_within(tab: BrowserTab, steps: Int, history: [Text]) {
  for shortcut in ["ctrl+z", "ctrl+shift+z"] {
    for _ in 0..steps {
      tab.press(shortcut)
      expect history.has(tab.value(source))
    }
  }
}

test "undo after bracketing doesn't bring back what was pasted over" {
  (pasted, bracketed) = ("G       C\nAmazing grace", "[G]Amazing [C]grace")
  tab = open_with("")
  tab.click(role(:button, "New song"))
  tab.press("ctrl+a")
  tab.paste(source, pasted)
  tab.click("Put them in brackets")
  expect tab.value(source) == bracketed
  if each(false, true) { tab.focus(source) }
  expect_undo_within(tab, 2, [new_text, pasted, bracketed])
  tab.reload()
  expect [new_text, pasted, bracketed].has(tab.value(source))
}

test "undo after a rewrite doesn't bring back lines in the old key" {
  (kept, cut) = ("\{key: G}\n[G]one", "\n[C]two\n[D]three")
  tab = open_with(kept + cut)
  for _ in 0..cut.size { tab.press("shift+left") }
  tab.press("ctrl+x")
  expect tab.value(source) == kept
  tab.type("Key", "A major")
  tab.click("Rewrite the text")
  if each(false, true) { tab.focus(source) }
  expect_undo_within(tab, 1, [kept + cut, kept, "\{key: A}\n[A]one"])
}
