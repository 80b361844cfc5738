// The browser's own undo and redo, in the text field.
import json
import test_tabs { BrowserTab, css, role }
import ./helpers { open_with, source }
import ./songbook { SavedSong, Songbook, new_text }

with test_tabs

// Undoes and then redoes this many steps. Each has to give one of the texts that the song has had.
fn expect_undo_within(tab: BrowserTab, steps: Int, history: [Text]) {
  for shortcut in ["ctrl+z", "ctrl+shift+z"] {
    for _ in 0..steps {
      tab.press(shortcut)
      expect history.has(tab.value(source))
    }
  }
}

test "undo after bracketing doesn't bring back what was pasted over" {
  (pasted, bracketed) = ("G       C\nAmazing grace", "[G]Amazing [C]grace")
  tab = open_with("")
  tab.click(role(:button, "New song"))
  tab.press("ctrl+a")
  tab.paste(source, pasted)
  tab.click("Put them in brackets")
  expect tab.value(source) == bracketed
  if each(false, true) { tab.focus(source) }
  expect_undo_within(tab, 2, [new_text, pasted, bracketed])
  tab.reload()
  expect [new_text, pasted, bracketed].has(tab.value(source))
}

test "undo after a rewrite doesn't bring back lines in the old key" {
  (kept, cut) = ("\{key: G}\n[G]one", "\n[C]two\n[D]three")
  tab = open_with(kept + cut)
  for _ in 0..cut.size { tab.press("shift+left") }
  tab.press("ctrl+x")
  expect tab.value(source) == kept
  tab.type("Key", "A major")
  tab.click("Rewrite the text")
  if each(false, true) { tab.focus(source) }
  expect_undo_within(tab, 1, [kept + cut, kept, "\{key: A}\n[A]one"])
}

// What the browser remembers, so as to undo it.
type Edit = letter | deletion | cut | paste_over

fn make_edit(tab: BrowserTab, kind: Edit) {
  tab.press_in(source, "ctrl+end")
  for _ in 0..2 { tab.press("shift+left") }
  match kind {
    :letter => tab.press("x")
    :deletion => tab.press("backspace")
    :cut => tab.press("ctrl+x")
    :paste_over => tab.paste(source, "la\nla")
  }
}

fn save_elsewhere(tab: BrowserTab, text: Str) {
  songs: List<SavedSong> = [SavedSong { id: "auld-lang-syne", text }]
  tab.store(:local, "songbook", json.encode(Songbook { songs }))
}

// Each way that the field can be given a text that wasn't typed in it.
type Replacement = bracketing | rewriting | page_undo | other_tab | dropped_mark

// Returns the texts that the song has on the way.
fn replace_text(tab: BrowserTab, kind: Replacement, edit_before: Edit) -> List<Text> {
  var texts = List<Text>()
  match kind {
    :bracketing => tab.click("Put them in brackets")
    :rewriting => {
      tab.click("Up a semitone")
      tab.click("Rewrite the text")
    }
    :page_undo => {
      tab.click("Put them in brackets")
      texts.push(tab.value(source))
      make_edit(tab, edit_before)
      texts.push(tab.value(source))
      tab.press("ctrl+z")
      tab.click("Undo")
    }
    :other_tab => save_elsewhere(tab, "[D]From another tab")
    :dropped_mark => {
      tab.press("ctrl+a")
      tab.paste(source, "\u{feff}[D]From a file")
    }
  }

  texts + [tab.value(source)]
}

test "whatever replaces the text, undo and redo only give texts that the song has had" {
  set_time_limit(120s)
  (kind, replacement) = (each(Edit.all), each(Replacement.all))
  typed = if replacement is :rewriting { "[G]one [C]two three" } else { "G   C\none two three" }
  tab = open_with(typed)
  tab.reload()
  make_edit(tab, kind)
  edited = tab.value(source)
  var history = [typed, edited] + replace_text(tab, replacement, kind)
  replaced = tab.value(source)
  expect replaced != typed and (replaced == edited) == (replacement is :page_undo)
  tab.focus(source)
  expect_undo_within(tab, 2, history)

  // What's typed afterward can still be undone and redone.
  before = tab.value(source)
  make_edit(tab, kind)
  after = tab.value(source)
  tab.press("ctrl+z")
  expect tab.value(source) == before and before != after
  tab.press("ctrl+shift+z")
  expect tab.value(source) == after
  history.push(after)
  expect_undo_within(tab, 3, history)
}

test "a rewrite leaves the text scrolled to where it was" {
  tab = open_with(
    "\{key: G}\n" + "la\n".repeat(150) + "la ".repeat(50) + "[G]here" + "\nla".repeat(150)
  )
  tab.click(css(".chord"))
  tab.type("Key", "A major")
  before = tab.bounding_box(css(".is-marked"))
  tab.click("Rewrite the text")
  expect tab.bounding_box(css(".is-marked")) == before
}

test "typing goes on at the same place after another tab's save" {
  tab = open_with("one two")
  for _ in 0..4 { tab.press("left") }
  saved = each("one two three", "zero one two")
  save_elsewhere(tab, saved)
  tab.press("x")
  expect tab.value(source) == saved.replace("one", "onex")
}
