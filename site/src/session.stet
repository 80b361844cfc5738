// The song that's open, and all that follows from its text.
import ./sheet/reader { read_song }

const sample: Str = embed "songs/auld-lang-syne.cho"

pub var text: Text = sample
pub live song = read_song(@text)

pub fn set_text(typed: Str) { @text = typed }
