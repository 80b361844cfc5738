import test_tabs { BrowserTab, css, open_tab }

pub const source = "Lyrics and chords"

pub fn open_with(text: Str) -> BrowserTab {
  tab = open_tab("/")
  tab.type(source, "")
  tab.paste(source, text)
  tab
}

// A " / " stands for a line break.
pub fn open_song(text: Str) -> BrowserTab { open_with(text.replace(" / ", "\n")) }

pub fn chords(tab: BrowserTab) -> Text { tab.texts(css(".chord")).join(" ") }

// What the sheet's header says under the title, such as the key and the capo.
pub fn facts(tab: BrowserTab) -> List<Text> { tab.texts(css(".facts li")) }

pub fn problems(tab: BrowserTab) -> List<Text> { tab.texts(css(".problems li")) }

pub fn copy_of(tab: BrowserTab) -> Text {
  tab.click("More")
  tab.click("Copy the sheet as plain text")
  tab.copied() else panic("nothing was copied")
}

pub fn paste_and_bracket(tab: BrowserTab, text: Str) {
  tab.type(source, "")
  tab.paste(source, text)
  tab.click("Put them in brackets")
}
