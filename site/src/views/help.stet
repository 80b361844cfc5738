// How to type a song, and the keyboard's shortcuts.
import widgets/dialog
import widgets/shortcuts
import ../commands
import ../screen

const notation = [
  (
    "A[G]mazing [D/F#]grace",
    "A chord goes just before its syllable. Type # for sharp and b for flat. Hebrew or Arabic reads from the right, even within an English line, and an Arabic word stays joined across a chord.",
  ),
  ("[(F)]", "An optional chord. It's transposed like any other, and keeps its parentheses."),
  (
    "Chorus: or [Chorus]",
    "Begins a section, which lasts until a blank line. So do Intro, Verse 1, Bridge and the like. A heading with nothing under it repeats the latest section with exactly that name. If there's none, “Chorus” repeats the latest chorus, such as Chorus 2. In print, a section of up to twelve lines stays on one page.",
  ),
  (
    "[Chorus], a blank line, words",
    "The words are the heading's own if the section that it would repeat also had a blank line under its heading. To repeat a chorus there anyway, type \{chorus}.",
  ),
  (
    `{soc} … {eoc}`,
    "A chorus that goes on past blank lines. \{sov} begins a verse, and \{sob} a bridge. A heading of the same kind, alone on the line just above or just under, is its label. If it has words before its \{eoc}, it repeats nothing at its \{soc}. The song's key line or capo line, a change or a definition may come between a heading and what's under it.",
  ),
  (`{title: …} {artist: …}`, "Name the song. Each goes on its own line, as do the next nine."),
  (
    `{key: Em}`,
    "The key of the chords as they're typed. With no key line, the key is guessed from the chords in brackets above any change, and none can be chosen until there's one.",
  ),
  (
    "Key: A or Key of A",
    "With a capo line that names no shapes, the typed chords are either in this key, or in this key lowered by the capo: whichever more of the sheet's chords above any change fit, counting each as often as it appears. A chord fits if its root and any third are in the key signature's scale. In a tie, “Key:” names the key of the typed chords, and “Key of” the key that they sound in. Braces settle the matter: replace the line with \{key: …}.",
  ),
  (
    `{capo: 2} or Capo 2`,
    "The typed chords are shapes for a capo on this fret. “Capo: 2”, “Capo 2nd fret”, “Capo: 2nd fret” and “Capo on 2nd fret” work too. If you choose another capo or none, “Rewrite the text” writes that into the text.",
  ),
  (
    "Capo 5, with G shapes",
    "The capo, and the key of the typed chords, unless \{key: …} gives that. A key line without braces has to name that key or the one that it sounds in, or else it's ignored. Other wordings of a key or a capo stay lyrics.",
  ),
  (
    "Key change: A",
    "Below a chord, changes the key. So does a key line that's below both a chord and an earlier key line or change. Type the chords below it in the new key. A repeat moves to the key that's in force at its heading, but not between major and minor. Choosing a key moves every later one as far.",
  ),
  (
    "Key change: B, with A shapes",
    "The key that sounds, and that of the typed chords. It's ignored unless the text's capo raises one to the other. A change with no shapes names the key of the typed chords, unless it has no braces and the song's key line was read as the sounding key.",
  ),
  (
    `{define: G 320033}`,
    "Your own fingering for the chord that has this name on the sheet: six frets, thickest string first, counted from the capo. 0 is open, and x isn't played. It can go anywhere in the song, and isn't transposed. It has to fit four frets and sound that chord, with no wrong or missing note, and no seventh that the name doesn't call for. A slash chord needs its bass lowest, and in any other chord any of its notes may be. It's easy if a string is open, at most four are held, and no finger holds two.",
  ),
  (
    `{define: A base-fret 5 frets 1 3 3 2 1 1 fingers 1 3 4 2 1 1}`,
    "ChordPro's form of the same. 1 is the base fret, from 1 to 20, and 0 is still open. x, N and -1 aren't played. The base fret and the fingers may be left out. Without fingers, the dots have no numbers.",
  ),
  (`{comment: Slowly}`, "A note to the band. Chords in it aren't transposed."),
  (
    "[N.C.] [x2] [*softly]",
    "Cues, which stand over the words and are never transposed. The plain-text copy writes [*let ring] as *let_ring, so that it can be pasted back.",
  ),
  (
    "Intro: G | (C) D x2",
    "If a pasted line has only chords and cues, with or without a heading, the page offers to put them in brackets. Each goes before the letter that the text shows under it, even after tabs. Any other word makes it a lyric, which isn't transposed.",
  ),
  (
    "D--2--2- or D |--2--|",
    "A line that's one word with four or more hyphens is tablature, and stays as it is. A note's name and spaces may come before that word.",
  ),
]

pub view Help() {
  <dialog.Dialog class="help" aria-label="Help" on.close={screen.set_help_open(false)}>
    <header>
      <h2>"Typing a song"</h2>
      <button on.click={screen.set_help_open(false)}>"Close"</button>
    </header>
    <dl class="notation">
      for (example, meaning) in notation key example {
        <dt><code>{example}</code></dt>
        <dd>{meaning}</dd>
      }
    </dl>
    <h3>"Shortcuts, when you aren't typing"</h3>
    <shortcuts.Sheet commands={commands.all}/>
    <p class="muted">
      "Songs are saved as you type, in this browser only. Between two tabs, the later save wins. "
      "Ctrl+Z undoes your typing, but not past a bracketing, a rewrite or another tab's save. "
      "To take back a bracketing or a rewrite, press Undo in its notice."
    </p>
  </dialog.Dialog>
}
