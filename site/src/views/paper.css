.paper {
  max-width: 38em;
  margin-inline: auto;
  padding: min(2em, 7%) clamp(1rem, 6%, 3em) 2.5em;
  background: var(--paper);
  border-radius: 4px;
  box-shadow: 0 1px 2px #0002, 0 10px 30px -10px #0003;
  font-size: var(--sheet-size, 1.125rem);
  overflow-wrap: anywhere;
  --indent: 1em;
}

header {
  display: flex;
  flex-wrap: wrap;
  align-items: end;
  justify-content: space-between;
  gap: 0.5em 1em;
  padding-bottom: 0.7em;
  border-bottom: 2px solid var(--foreground);
  font-size: min(1em, 4.5vw);
}

h1 { margin: 0; font: 700 1.8em/1.15 var(--font-lyric) }
hgroup p { margin: 0; font: italic 1em/1.4 var(--font-lyric) }

.facts {
  display: flex;
  flex-wrap: wrap;
  gap: 0 1.1em;
  margin: 0;
  padding: 0;
  list-style: none;
  font-size: 0.78em;
}

.facts li { margin: 0 }

.blank { margin-top: 2em; color: var(--muted-foreground); font-size: 0.9em }
.blank code { white-space: nowrap }

.song-section { margin-top: 1.3em; break-inside: avoid }

.chorus {
  padding: 0.5em 0.5em 0.6em 0.9em;
  border-left: 3px solid var(--primary);
  background: color-mix(in srgb, var(--primary) 5%, transparent);
}

h2 {
  margin: 0 0 0.2em;
  color: var(--muted-foreground);
  font-size: 0.66em;
  font-weight: 700;
  letter-spacing: 0.1em;
  text-transform: uppercase;
}

h2 small { margin-left: 0.8em; font-size: 1em; font-weight: 400 }

.comment { margin: 0.4em 0; color: var(--muted-foreground); font: italic 0.9em var(--font-lyric) }

/* Its border stands out in print too, where there are no backgrounds. */
.key-change {
  width: fit-content;
  margin: 0.7em 0 0.5em;
  padding: 0.1em 0.6em;
  border: 2px solid var(--primary);
  border-radius: 4px;
  background: color-mix(in srgb, var(--primary) 12%, transparent);
  color: var(--primary-text);
  font-size: 0.9em;
  font-weight: 700;
  break-inside: avoid;
}

.key-change:first-child { margin-top: 0.1em }
.key-change, .key-change + h2 { break-after: avoid }

/* These four rules keep a chord on its syllable, as sheet/wrapping.stet explains. A word only wraps
   between its own pieces if it's wider than the whole line. */
.lyric, .phrase, .word { display: flex; flex-wrap: wrap; align-items: flex-end }
.piece { display: flex; flex-direction: column }
.syllable { display: flex; min-height: 1.3em; white-space: pre-wrap }
.chord { align-self: flex-start; margin-inline-end: 0.55em }

/* A phrase that runs against its line wraps inside its own box. Its first chord is at the far end,
   so what follows has to leave a gap. */
.turn { display: grid; grid-template-columns: auto auto; align-items: end }
.phrase { row-gap: 0.15em }
.tail { min-width: 0.45em }
.tail:has(.chord) { margin-inline-start: 0.45em }

/* A printed page ends between two lines if it can, and never between a chord and its syllable. */
.lyric, .word, .piece { break-inside: avoid }

/* A long section begins wherever there's room for its heading and its first line. */
.song-section.long { break-inside: auto }
.long > h2 { break-after: avoid }

/* The song begins under the diagrams, even if its first section or line can't end on that page. */
.song-section:first-of-type,
.song-section:first-of-type .lyric:first-of-type,
.song-section:first-of-type .lyric:first-of-type .word { break-inside: auto }

.lyric { row-gap: 0.15em; scroll-margin: 3em; margin: 0.4em 0 0; font: 1em/1.3 var(--font-lyric) }
.instrumental .syllable { height: 0; min-height: 0 }

/* A line is indented, and its first piece reaches back out. The first word has no box, so that its
   later rows are indented too if it wraps, as a line of Japanese does. */
.lyric { padding-inline-start: var(--indent) }
.lyric > .word:first-child { display: contents }
.lyric > .word:first-child > .piece:first-child { margin-inline-start: calc(-1 * var(--indent)) }
.lyric > .word:first-child > .piece:first-child .syllable, .comment { text-indent: var(--indent) hanging }

.chord {
  min-width: 0;
  min-height: 0;
  padding: 0;
  border-radius: 2px;
  opacity: 1;
  color: var(--primary-text);
  font: 700 0.82em/1.3 var(--font-sans);
}

@media screen {
  .chord:enabled:hover { background: var(--selected); box-shadow: 0 0 0 2px var(--selected) }

  .piece .chord.found {
    background: var(--primary);
    box-shadow: 0 0 0 2px var(--primary);
    color: var(--primary-foreground);
  }
}

.chord:disabled { cursor: default }
.chord.cue { color: var(--muted-foreground); font-style: italic; font-weight: 400 }

.chord.unknown {
  color: var(--muted-foreground);
  text-decoration: underline wavy var(--destructive);
}

/* Where a long chord pulls a word apart, a dash fills the gap. */
.mid-word .syllable::after {
  content: "";
  flex: 1;
  background: linear-gradient(currentColor 0 0) center 58% / calc(100% - 0.3em) 1px no-repeat;
  print-color-adjust: exact;
}

@media print { .paper { max-width: none; padding: 0 0.6em; box-shadow: none } }
