import test_tabs { css, open_tab, role }
import ./helpers { chords, copy_of, facts, open_with, paste_and_bracket, problems, source }

with test_tabs

test "the copied sheet has the chosen key, the capo and the repeats" {
  tab = open_with("\{t: Grace}\nChorus:\nA[G]mazing [C]grace[G]\n\nChorus:")
  tab.type("Key", "B♭ major")
  tab.click(css("button[data-fret='1']"))
  chorus = "\nChorus:\n A      D    A\nAmazing grace\n"
  expect copy_of(tab) == "Grace\nKey of Bb major\nCapo 1, with A shapes\n{chorus}{chorus}"
}

test "the copied sheet can be pasted back, with its key and its capo" {
  tab = open_with("\{key: G}\n[G]Hello [C]there [D]you")
  tab.type("Key", "B♭ major")
  tab.click(css("button[data-fret='3']"))
  copied = copy_of(tab)
  tab.click(role(:button, "New song"))
  paste_and_bracket(tab, copied)
  expect facts(tab) == ["Key of B♭ major", "Capo 3, with G shapes"]
  expect chords(tab) == "G C D"
  expect tab.texts(css(".syllable")) == ["Untitled", "song", "Hello", "there", "you"]
}

const borrowed_song = "\{title: Three}\n\{key: G}\n\{capo: 5}\n[G]one [F]two [C]three"

test "a copy comes back in its key, though its chords fit another one better" {
  tab = open_with(borrowed_song)
  copied = copy_of(tab)
  paste_and_bracket(tab, copied)
  expect facts(tab) == ["Key of C major", "Capo 5, with G shapes"]
  expect chords(tab) == "G F C" and problems(tab) == []
  expect copied.starts_with("Three\nKey of C major\nCapo 5, with G shapes\n")
  tab.click(css("button[data-fret='0']"))
  expect chords(tab) == "C B♭ F"
  tab.click("Rewrite the text")
  expect chords(tab) == "C B♭ F" and facts(tab) == ["Key of C major"]
}

test "a key line that disagrees with a copy's shapes is a problem" {
  tab = open_with(borrowed_song)
  paste_and_bracket(tab, copy_of(tab).replace("Key of C", "Key of D"))
  expect facts(tab) == ["Key of C major", "Capo 5, with G shapes"]
  expect problems(tab) == ["Line 2: The capo line's G shapes sound in C, so this key is ignored."]
}

test "the chords of a copied line with a cue come back as chords" {
  tab = open_with("\{key: G}\n[G]one [*let ring]two [D]three")
  paste_and_bracket(tab, copy_of(tab))
  tab.type("Key", "A major")
  expect chords(tab) == "A let_ring E"
  expect tab.texts(css(".chord + .syllable")) == ["one", "two", "three"]
}

test "a dropped file becomes a song, which can be downloaded again" {
  tab = open_tab("/")
  tab.add_file("song.cho", "text/plain", "\u{feff}\{t: Tune}\r\n[D]la".bytes)
  tab.drop_files(css(".paper"), ["song.cho"])
  expect chords(tab) == "D"
  tab.click("More")
  tab.click("Download the text")
  expect tab.downloads().map(file => (file.name, file.text()))
    == [("Tune.cho", "\{t: Tune}\n[D]la")]
}

test "a file that isn't a song is refused" {
  tab = open_with("mine")
  tab.add_file("photo.jpg", "image/jpeg", [255, 216, 255])
  tab.add_file("novel.txt", "text/plain", "a".repeat(largest_file + 1).bytes)
  tab.drop_files(css(".paper"), ["photo.jpg", "novel.txt"])
  expect tab.is_visible("“photo.jpg” couldn't be read as text.")
  expect tab.is_visible("“novel.txt” is too large to be a song.")
  expect tab.value(source) == "mine"
}
