// The bar along the top, with the list of songs and what can be done with the open one.
import icons { Icon }
import uploads
import widgets/menus
import ../cursor
import ../files
import ../session
import ../sheet/lyric { Span }
import ../sheet/reader { read_song }
import ../songbook { new_text, new_title }
import ../screen

pub view TopBar() {
  <header class="top-bar">
    <span class="logo">
      <Icon name={icons.guitar}/><span class="wide-only">"Chord Sheet Editor"</span>
    </span>
    <SongMenu/>
    <button class="ghost" aria-label="New song" on.click={begin_song()}>
      <Icon name={icons.plus}/><span class="wide-only">"New song"</span>
    </button>
    <uploads.FileButton
      class="ghost"
      aria-label="Open a file"
      accept=".cho,.chopro,.chordpro,.crd,.pro,.txt"
      on.files={for file in value { files.open_file(file) }}
    >
      <Icon name={icons.folder_open}/><span class="wide-only">"Open a file"</span>
    </uploads.FileButton>
    <span class="gap"></span>
    <button
      class="ghost icon"
      aria-label="Help"
      data-tip="Help"
      on.click={screen.set_help_open(true)}
    >
      <Icon name={icons.circle_help}/>
    </button>
    <MoreMenu/>
    <button id="rehearse" class="primary" aria-label="Rehearse" on.click={screen.begin_rehearsal()}>
      <Icon name={icons.play}/><span class="wide-only">"Rehearse"</span>
    </button>
  </header>
}

// The title is left selected, ready to be typed over.
fn begin_song() {
  session.add_song(new_text)
  start = new_text.cut_text(new_title).0.size
  cursor.select(Span { line: 0, start, end: start + new_title.size })
}

view SongMenu() {
  <menus.Menu aria-label="Songs" class="song-menu">
    view label() {
      <Icon name={icons.list_music}/>
      <span class="song-name">{session.song.name()}</span>
      <Icon name={icons.chevron_down}/>
    }
    for saved in session.songs {
      <menus.RadioItem
        checked={saved.id == session.saved.id}
        on.click={session.open_song(saved.id)}
      >
        {read_song(saved.text).name()}
      </menus.RadioItem>
    }
  </menus.Menu>
}

view MoreMenu() {
  <menus.Menu aria-label="More" class="ghost icon">
    view label() { <Icon name={icons.ellipsis}/> }
    <menus.MenuItem on.click={Window.print()}>
      <Icon name={icons.printer}/>"Print the sheet"
    </menus.MenuItem>
    <menus.MenuItem on.click={files.copy_sheet()}>
      <Icon name={icons.clipboard_copy}/>"Copy the sheet as plain text"
    </menus.MenuItem>
    <menus.MenuItem on.click={files.download_text()}>
      <Icon name={icons.download}/>"Download the text"
    </menus.MenuItem>
    <menus.MenuItem class="danger" on.click={session.delete_song()}>
      <Icon name={icons.trash_2}/>"Delete this song"
    </menus.MenuItem>
  </menus.Menu>
}
