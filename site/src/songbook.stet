// The songs that this browser keeps.
import json { Json }
import ./guitar/shape { CapoFret }
import ./music/keys { Signature }

// The key and the capo are none until they're chosen, and meanwhile follow the text.
pub data SavedSong {
  key id: Text,
  text: Text,
  signature: Signature? = none,
  capo: CapoFret? = none,
}

pub SavedSong is Json

// There's always a song to show.
pub data Songbook { songs: List<SavedSong> } where songs.size > 0
pub Songbook is Json

const auld_lang_syne: Str = embed "songs/auld-lang-syne.cho"
const amazing_grace: Str = embed "songs/amazing-grace.cho"
const wayfaring_stranger: Str = embed "songs/wayfaring-stranger.cho"

pub const samples = Songbook {
  songs: [
    SavedSong { id: "auld-lang-syne", text: auld_lang_syne },
    SavedSong { id: "amazing-grace", text: amazing_grace },
    SavedSong { id: "wayfaring-stranger", text: wayfaring_stranger },
  ],
}

pub const new_title = "New song"
pub const new_text = "\{title: {new_title}}\n\nVerse 1:\n"

// The first song stands in for one that has been deleted.
pub fn Songbook.index_of(self, id: Str) -> Size {
  claim result < @songs.size
  claim if @songs.any(song => song.id == id) { @songs[result].id == id }

  @songs.find_where(song => song.id == id) else 0
}

pub fn Songbook.find(self, id: Str) -> edit SavedSong? {
  index = try @songs.find_where(song => song.id == id)
  @songs[index]
}

// Returns false, and changes nothing, unless the song still has the text that's expected.
pub fn Songbook.swap(edit self, expected: SavedSong, wanted: SavedSong) -> Bool {
  spec before = old @songs
  claim result == any song in before { song.id == expected.id and song.text == expected.text }
  claim if result {
    any i, song in before {
      song.id == expected.id
        and @songs[i].text == wanted.text
        and (song.signature != expected.signature or @songs[i].signature == wanted.signature)
        and (song.capo != expected.capo or @songs[i].capo == wanted.capo)
        and @songs[i].id == song.id
    }
  } else {
    identical(self, old self)
  }

  // No other song is overwritten, and nor is anything that has been typed since.
  claim @songs.size == before.size and every i, song in before {
    @songs[i] == song or (song.id == expected.id and song.text == expected.text)
  }

  // A key or a capo that has been chosen since is kept.
  claim every i, song in before {
    (song.signature == expected.signature or @songs[i].signature == song.signature)
      and (song.capo == expected.capo or @songs[i].capo == song.capo)
  }

  index = @songs.find_where(song => song.id == expected.id and song.text == expected.text)
    else return false
  edit song = @songs[index]
  song.text = wanted.text
  if song.signature == expected.signature { song.signature = wanted.signature }
  if song.capo == expected.capo { song.capo = wanted.capo }
  true
}

// Adds a song, unless it's there already.
pub fn Songbook.insert(edit self, index: Size, song: SavedSong) {
  claim if (old @songs).any(other => other.id == song.id) {
    identical(self, old self)
  } else {
    @songs.find(song) is some(at) and @songs.without(at) == old @songs
  }

  if @songs.any(other => other.id == song.id) { return }
  @songs.insert(min(index, @songs.size), song)
}

// If no song would be left, a new one is begun under `spare_id`.
pub fn Songbook.remove(edit self, id: Str, spare_id: Str) {
  claim every song in old @songs { song.id == id or @songs.has(song) }
  claim id == spare_id or every song in @songs { song.id != id }

  others = @songs.filter(song => song.id != id)
  @songs = if others.is_empty() { [SavedSong { id: spare_id, text: new_text }] } else { others }
}
