import test_tabs { css, open_tab }
import ./helpers { chords, open_with, source }

with test_tabs

test "the copied sheet has the chosen key, the capo and the repeats" {
  tab = open_with("\{t: Grace}\nChorus:\nA[G]mazing [C]grace[G]\n\nChorus:")
  tab.type("Key", "B♭ major")
  tab.click(css("button[data-fret='1']"))
  tab.click("More")
  tab.click("Copy the sheet as plain text")
  chorus = "\nChorus:\n A      D    A\nAmazing grace\n"
  expect tab.copied() == "Grace\nKey of Bb major\nCapo 1\n{chorus}{chorus}"
}

test "a dropped file becomes a song, which can be downloaded again" {
  tab = open_tab("/")
  tab.add_file("song.cho", "text/plain", "\u{feff}\{t: Tune}\r\n[D]la".bytes)
  tab.drop_files(css(".paper"), ["song.cho"])
  expect chords(tab) == "D"
  tab.click("More")
  tab.click("Download the text")
  expect tab.downloads().map(file => (file.name, file.text()))
    == [("Tune.cho", "\{t: Tune}\n[D]la")]
}

test "a file that isn't a song is refused" {
  tab = open_with("mine")
  tab.add_file("photo.jpg", "image/jpeg", [255, 216, 255])
  tab.add_file("novel.txt", "text/plain", "a".repeat(largest_file + 1).bytes)
  tab.drop_files(css(".paper"), ["photo.jpg", "novel.txt"])
  expect tab.is_visible("“photo.jpg” couldn't be read as text.")
  expect tab.is_visible("“novel.txt” is too large to be a song.")
  expect tab.value(source) == "mine"
}
