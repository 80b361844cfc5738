# Reviews

## 2027-01-08, at 3ca2c91

A ` / ` separates the lines of a text. Everything below was seen in the built page, in Chromium.

### Bugs, worst first

**1. A heading just under `{soc}` prints a chorus that the song doesn't have there.**
- Input: `{soc}` / `[G]one` / `{eoc}` / blank / `[C]verse` / blank / `{soc}` / `Chorus 2:` / `[D]two` / `{eoc}`.
- Right: three sections, with G, C and D. The second `{soc}` has its own words before its `{eoc}`, so nothing asks for a repeat.
- Seen: four sections, and no problem listed. "Chorus again", with G over "one", is printed above Chorus 2.
- On a song's first chorus, the same habit cuts its repeats short. `{soc}` / `Chorus:` / `[G]one` / blank / `[C]two` / `{eoc}` / blank / `[D]verse` / blank / `{chorus}` should repeat both lines, since Help says that such a chorus goes on past blank lines. It repeats only "one", shows the first heading twice, and says of line 1 that the chorus has no lines.

**2. A chord inside an Arabic word breaks the word.**
- Input: `[Am]حبي[Dm]بي`, with `حبيبي` on the next line to compare.
- Right: the same joined word on both lines. SPEC.md puts chords on syllables, and Help says that Arabic is read.
- Seen: the letter before Dm takes its end-of-word form and isn't joined to the next, so the line reads as two words, `حبي بي`. `الع[Am]ين` breaks in the same way.

**3. A chord inside a number swaps its digits in a right-to-left line.**
- Input: `[Am]בשנת [G]19[C]48`.
- Right: the year reads 1948, as it does with no chords. A number runs from the left in Hebrew too.
- Seen: it reads 4819.

### For the owner to decide

These follow README.md's rules, or fall in a gap that it names, but could hurt a user. Only the first lists a problem.

- **Everyday fingerings are refused,** which is README.md's open question. Besides its two examples, these are: `Bm xx4432`, `G xx0003`, `A 002220`, `Fmaj7 x33210` and `Cdim xx1212`. The page draws the list's shape, so a beginner who defines the small Bm gets the barre. `{define: C 332010}` is a problem even when C isn't on the sheet.
- **Other wrong fingerings are accepted.** `{define: Cmaj9 x32330}` is C9, with a B♭, and `{define: Am(maj7) x02010}` is Am7. Each is drawn under the name that it was given. So is `{define: Cm9 x3xxxx}`, which is one note.
- **Tablature with a space after the string's name is transposed.** Bracket `B |--------|` / `G |--------|` / `D |--2--4--|` / blank / `C   F` / `one two`. The text's first lines become `[B] [|--------|]` / `[G]D [|--------|]|--2--4--|`. Two semitones up, the sheet has C♯ and A chords, with diagrams, that aren't in the song.
- **A remark under a repeat replaces the chorus from there on.** In `Chorus:` / `[G]one` / blank / `Chorus: (repeat)` / blank / `Chorus:`, both later choruses have just the word "(repeat)". An unbracketed `x2` or `-----` on the line under the heading does the same.
- **In a spaced chart, a repeat can be lost.** `Chorus:` / blank / `[G]one` / blank / `Chorus:` / blank / `[D]new verse` shows the verse as the second chorus.
- **Typing over a song can't always be undone.** Select all, type a letter, and press Rehearse and Done, or on a narrow screen look at the Sheet tab and come back. Ctrl+Z then does nothing, and the song is already saved over. Nor does Ctrl+Z undo Rewrite. A deleted song can be brought back for only ten seconds.
- **Chords and capos in other forms stay behind.** With A chosen, `Capo on 2` / `Intro G C` / `[G]a [C]b [D]c` / `G C (let ring)` shows A D E between lines that still say G C, and the capo isn't counted.
- **Borrowed chords can give the wrong key.** `Key of C major` / `Capo 5` / `[G]a [F]b [C]c` is headed "Key of F major".
- **A copy can come back with more chords.** The title "Am", and a lyric line that's only "A", each came back as a chord.
- **`[Bbb5]` is shown as A5,** though its writer may mean B♭ with a flat fifth. `[F#b5]` is listed as a problem.
- **A lyric that begins with `# ` is left off the sheet,** with its chords, as `# 1 with a [C]bullet` is. Help doesn't mention such notes.

### What else was tried, and held

- The ticket's cases 1 to 4, some 30 more definitions, and the pitches of a defined chord's strum under a capo.
- 1,535 random songs with changes, repeats, definitions and capo lines, in random keys and capos. Some 1,300 rewrites kept the sheet and its diagrams, 800 copies came back with the same keys and chords, and 1,400 clicks each selected one bracket.
- A song with long names and mixed directions, at 55 widths from 240 pixels up: no chord left its syllable or met another. Japanese and Thai were measured without their fonts.
- Printing in dark mode, scrolling a rehearsal at eight pixel scales, and the shortcuts while a menu, the Key list or Help has the focus.
- Two tabs typing by turns, two deletions and their Undos, full storage, and files that are empty, not UTF-8 or have other line endings.
- Texts of nearly 100 KB. Ordinary ones open in 2 to 5 seconds, and take under a second a keystroke. Only unreal ones were much slower: 47 seconds to open one line with 49,000 tabs, and 21 to copy one word with 24,000 chords.
