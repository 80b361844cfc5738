// The songbook, the song that's open, and all that follows from its text.
import page
import storage
import widgets/toasts
import ./guitar/shape { CapoFret }
import ./music/keys { Signature, SongKey }
import ./sheet/arranging
import ./sheet/chord_lines { move_into_brackets }
import ./sheet/playing { distinct_chords, play }
import ./sheet/reader { read_song }
import ./sheet/rewriting { choice_after_rewrite, has_same_repeats, write_arrangement }
import ./songbook { SavedSong, samples }

live book = storage.slot("songbook", samples)
pub live songs = @book.value.songs
pub live is_unreadable = @book.is_unreadable

// Each tab has its own open song, and a new tab starts at the one that was opened last.
const last_opened = "last-opened"
var open_id = Storage.get(:local, last_opened) else ""

pub live saved = @songs[@book.value.index_of(@open_id)]

// Text that's pasted from a file may begin with an invisible byte order mark.
pub live text: Text = @saved.text.trim_prefix("\u{feff}")
pub live song = read_song(@text)
pub live sections = play(@song)
pub live chords = distinct_chords(@sections)
pub live own_shapes = @song.own_shapes
pub live has_key = @song.has_key()
pub live original_key = arranging.original_key(@song)
pub live arrangement = arranging.arrange(@song, @saved.signature, @saved.capo)
pub live chosen_key = @arrangement.chosen

// How the sheet differs from what its text alone would give.
pub live has_other_shapes = @has_key and @arrangement.shape_key() != @arrangement.written
pub live has_other_capo = @arrangement.capo != @song.given_capo

pub fn open_song(id: Str) {
  @open_id = id
  _ = Storage.set(:local, last_opened, id)
}

// Each of these saves only its own field, in case another tab has changed the rest.
pub fn set_text(typed: Str) {
  id = @saved.id
  @book.change(it => if edit it.find(id) is some(found) { found.text = typed })
}

// Choosing the original key isn't remembered, so that the key goes on following the text.
pub fn choose_key(choice: SongKey) {
  if not @has_key { return }
  id = @saved.id
  signature: Signature? = if choice == @original_key { none } else { choice.signature }
  @book.change(it => if edit it.find(id) is some(found) { found.signature = signature })
}

pub fn choose_capo(fret: CapoFret) {
  id = @saved.id
  capo: CapoFret? = if fret == @song.given_capo { none } else { fret }
  @book.change(it => if edit it.find(id) is some(found) { found.capo = capo })
}

pub fn step_key(semitones: Int) {
  next = @chosen_key.moved(semitones)
  choose_key(if next.semitones_to(@original_key) == 0 { @original_key } else { next })
}

pub fn add_song(typed: Str) {
  added = SavedSong { id: page.uuid(), text: typed }
  @book.change(it => it.insert(it.songs.size, added))
  open_song(added.id)
}

pub action delete_song() {
  overlap if running

  (deleted, name) = (@saved, @song.name())
  index = @book.value.index_of(deleted.id)
  spare_id = page.uuid()
  @book.change(it => it.remove(deleted.id, spare_id))
  if await toasts.show_with_button("Deleted “{name}”.", "Undo") {
    @book.change(it => it.insert(index, deleted))
    open_song(deleted.id)
  }
}

pub fn bracket_chord_lines() {
  replace_with_undo(
    SavedSong { ..@saved, text: move_into_brackets(@text) },
    "The chords are now in brackets.",
  )
}

pub fn match_text_to_sheet() {
  matched = SavedSong {
    id: @saved.id,
    text: write_arrangement(@text, @arrangement),
    signature: choice_after_rewrite(@song, @arrangement, @saved.signature),
    capo: none,
  }

  if not has_same_repeats(matched.text, @song) {
    toasts.show(
      "The repeats are too long to stay the same, so the text wasn't rewritten.",
      kind: :warning,
    )
    return
  }

  replace_with_undo(
    matched,
    "The text now has the sheet's {if @has_other_shapes { "chords" } else { "capo" }}.",
  )
}

// The text field's own undo doesn't know of such a change, so a toast offers one.
action replace_with_undo(after: SavedSong, notice: Text) {
  overlap if running

  before = copy @saved
  if not @book.change(it => it.swap(before, after)) {
    toasts.show("Another tab has changed the text, so it wasn't rewritten.", kind: :warning)
    return
  }

  if not await toasts.show_with_button(notice, "Undo") { return }
  if not @book.change(it => it.swap(after, before)) {
    toasts.show("The text has changed since, so that wasn't undone.", kind: :warning)
  }
}
