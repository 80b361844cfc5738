import test_tabs { BrowserTab, css, open_tab }

pub const source = "Lyrics and chords"

pub fn open_with(text: Str) -> BrowserTab {
  tab = open_tab("/")
  tab.type(source, "")
  tab.paste(source, text)
  tab
}

pub fn chords(tab: BrowserTab) -> Text { tab.texts(css(".chord")).join(" ") }
