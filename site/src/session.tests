import test_tabs { BrowserTab, css, open_blank_tab, open_tab, role }
import ./helpers { facts, source }

with test_tabs

fn song_names(tab: BrowserTab) -> List<Text> {
  tab.click("Songs")
  names = tab.texts(role(:menuitemradio))
  tab.press("escape")
  names
}

fn go_to(tab: BrowserTab, name: Str) {
  tab.click("Songs")
  tab.click(role(:menuitemradio, name))
}

fn delete(tab: BrowserTab) {
  tab.click("More")
  tab.click("Delete this song")
}

test "the samples have no mistakes" {
  expect samples.songs.all(sample => read_song(sample.text).problems.is_empty())
}

test "each song keeps its own text, key and capo through a reload" {
  tab = open_tab("/")
  go_to(tab, "Amazing Grace")
  tab.type("Key", "A major")
  tab.click(css("button[data-fret='2']"))
  tab.click(role(:button, "New song"))
  tab.press("z")
  tab.reload()
  expect tab.value(source) == "\{title: z}\n\nVerse 1:\n"
  expect facts(tab) == []
  go_to(tab, "Amazing Grace")
  expect facts(tab) == ["Key of A major", "Capo 2, with G shapes", "3/4 time"]
  expect tab.value(source) == samples.songs[1].text
}

test "Undo puts a deleted song back in its place" {
  tab = open_tab("/")
  go_to(tab, "Amazing Grace")
  delete(tab)
  expect song_names(tab) == ["Auld Lang Syne", "Wayfaring Stranger"]
  tab.click("Undo")
  expect song_names(tab) == ["Auld Lang Syne", "Amazing Grace", "Wayfaring Stranger"]
  expect tab.texts(css("h1")) == ["Amazing Grace"]
}

test "deleting the last song leaves a new one" {
  tab = open_tab("/")
  for _ in 0..3 { delete(tab) }
  expect song_names(tab) == ["New song"]
}

test "two tabs see each other's work, and neither loses it" {
  (first, second) = (open_tab("/"), open_tab("/"))
  go_to(second, "Amazing Grace")
  first.type(source, "\{t: One}")
  second.type(source, "\{t: Two}")
  expect song_names(first) == ["One", "Two", "Wayfaring Stranger"]
  go_to(second, "One")
  second.type(source, "la")
  expect first.value(source) == "la"
}

test "choosing a key doesn't undo an edit that this tab missed" {
  tab = open_tab("/")
  tab.store(
    :local,
    "songbook",
    `{"songs": [{"id": "auld-lang-syne", "text": "[F]newer"}]}`,
    is_heard: false,
  )
  tab.click("Up a semitone")
  expect tab.value(source) == "[F]newer"
}

test "the sheet follows the text even when nothing can be saved" {
  tab = open_tab("/")
  tab.set_storage_full(true)
  tab.type(source, "[G]a")
  tab.click("Up a semitone")
  expect helpers.chords(tab) == "A♭" and tab.has_text(css("body"), "save")
}

test "a songbook that can't be read is owned up to" {
  tab = open_blank_tab()
  tab.store(:local, "songbook", `{"songs": []}`)
  tab.visit("/")
  expect tab.has_text(role(:alert), "couldn't be read")
  expect tab.texts(css("h1")) == ["Auld Lang Syne"]
}
