#!/usr/bin/env node
// Prints songs to PDF, and checks that each begins on page 1, and that no page ends between a chord
// and its syllable.
import assert from "node:assert/strict";
import { withSite } from "./support/chromium.mjs";
import { a4, letter, shorterAndShorter } from "./support/papers.mjs";
import { chordPixels, isNear, printedSizes, syllablePixels } from "./support/pdf.mjs";

// Returns how many pages there are.
async function checkPages(tab, song, paper) {
  const pages = await printedSizes(tab, paper);
  const [chords, syllables] = [chordPixels, syllablePixels].map(
    pixels => pages.map(sizes => sizes.filter(isNear(pixels)).length),
  );

  // The diagrams' captions are in the chords' type too.
  chords[0] -= new Set(song.text.match(/\[\w+\]/g)).size;
  assert.equal(chords.reduce((sum, count) => sum + count), song.chords);
  assert.deepEqual(
    chords.map(count => count * song.syllables / song.chords),
    syllables,
    `On ${JSON.stringify(paper)}, the pages have ${chords} chords, and ${syllables} syllables.`,
  );

  assert.ok(syllables[0] > 0, `Page 1 has none of ${JSON.stringify(song.text.slice(0, 30))}…`);
  return pages.length;
}

// Short lines, lines that wrap, one line, one word and one phrase against its line that fill pages,
// and a repeated chorus.
const songs = [
  { text: "o o[G]o\n".repeat(80), chords: 80, syllables: 240 },
  { text: ("[G]o ".repeat(50) + "\n").repeat(15), chords: 750, syllables: 750 },
  { text: "[G]o ".repeat(1100), chords: 1100, syllables: 1100 },
  { text: "[G]o".repeat(1100), chords: 1100, syllables: 1100 },
  { text: "[G]ש" + "[G]o ".repeat(1100), chords: 1101, syllables: 1101 },
  { text: "Chorus:\n" + "[G]o\n".repeat(30) + "Chorus:", chords: 60, syllables: 60 },
];

// From A4 down, in steps that move the page's end through the whole height of a line.
const papers = shorterAndShorter(a4, { count: 7, step: 0.08 });

await withSite(process.env.SITE, async openSong => {
  for (const lines of [20, 40]) {
    const text = "{title: Long}\n" + "[G]Row the [C]boat a[D]shore\n".repeat(lines);
    const song = { text, chords: 3 * lines, syllables: 5 * lines };
    const tab = await openSong(text);
    for (const paper of [a4, letter]) await checkPages(tab, song, paper);
  }

  for (const song of songs) {
    const tab = await openSong(song.text);
    for (const paper of papers) assert.ok(await checkPages(tab, song, paper) > 1);
  }
});
