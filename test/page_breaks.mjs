#!/usr/bin/env node
// Prints songs to PDF, and checks that no page ends between a chord and its syllable.
import assert from "node:assert/strict";
import { inflateSync } from "node:zlib";
import { withSite } from "./support/chromium.mjs";

// In a PDF, it's the size of the type that tells a chord from a syllable.
const syllablePixels = 16;
const chordPixels = 0.82 * syllablePixels;

// For each page, the size of each piece of text on it.
function textSizes(pdf) {
  const streamStart = /<<\/Filter \/FlateDecode\n\/Length (\d+)>> stream\n/g;
  return [...pdf.toString("latin1").matchAll(streamStart)]
    .map(found => pdf.subarray(found.index + found[0].length).subarray(0, Number(found[1])))
    .map(stream => [...inflateSync(stream).toString("latin1").matchAll(/^\/F\d+ ([\d.]+) Tf$/gm)])
    .filter(texts => texts.length > 0)
    .map(texts => texts.map(text => Number(text[1])));
}

async function checkPages(tab, song, paper) {
  const { data } = await tab("Page.printToPDF", paper);
  const pages = textSizes(Buffer.from(data, "base64"));
  const [chords, syllables] = [chordPixels, syllablePixels].map(
    pixels => pages.map(sizes => sizes.filter(size => Math.abs(size - pixels) < 0.01).length),
  );

  // The diagram's caption is in the chords' type too.
  chords[0] -= 1;
  assert.ok(pages.length > 1);
  assert.equal(chords.reduce((sum, count) => sum + count), song.chords);
  assert.deepEqual(
    chords.map(count => count * song.syllablesEach),
    syllables,
    `On ${JSON.stringify(paper)}, the pages have ${chords} chords, and ${syllables} syllables.`,
  );
}

// Short lines, lines that wrap, one line and one word that fill pages, and a repeated chorus.
const songs = [
  { text: "o o[G]o\n".repeat(80), chords: 80, syllablesEach: 3 },
  { text: ("[G]o ".repeat(50) + "\n").repeat(15), chords: 750, syllablesEach: 1 },
  { text: "[G]o ".repeat(1100), chords: 1100, syllablesEach: 1 },
  { text: "[G]o".repeat(1100), chords: 1100, syllablesEach: 1 },
  { text: "Chorus:\n" + "[G]o\n".repeat(30) + "Chorus:", chords: 60, syllablesEach: 1 },
];

// From A4 down, in steps that move the page's end through the whole height of a line.
const heights = Array.from({ length: 7 }, (_, step) => (1169 - 8 * step) / 100);

await withSite(process.env.SITE, async openSong => {
  for (const song of songs) {
    const tab = await openSong(song.text);
    for (const paperHeight of heights) {
      await checkPages(tab, song, { paperWidth: 8.27, paperHeight });
    }
  }
});
