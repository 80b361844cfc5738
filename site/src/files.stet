// Getting songs into and out of the page.
import browser
import widgets/toasts
import ./session
import ./sheet/plain_text { to_plain_text }

// The whole songbook has to fit in the few megabytes that a browser gives a page.
const largest_file = 100_000

pub action open_file(file: File) {
  queue if running

  name = Files.name(file)
  if Files.size(file) > largest_file {
    toasts.show("“{name}” is too large to be a song.", kind: :error)
  } else if await Files.read_text(file) is some(text) {
    // A text field only has \n, and a chord's place has to be the same there.
    session.add_song(text.trim_prefix("\u{feff}").replace("\r\n", "\n").replace("\r", "\n"))
  } else {
    toasts.show("“{name}” couldn't be read as text.", kind: :error)
  }
}

pub fn download_text() {
  Files.download(File([session.text], "{session.song.name()}.cho"))
}

pub action copy_sheet() {
  skip if running

  if await Clipboard.write(to_plain_text(session.song, session.arrangement)) {
    toasts.show("Copied. The chords line up in a fixed-width font.", kind: :success)
  } else {
    toasts.show("This browser wouldn't copy the sheet.", kind: :error)
  }
}
