#!/usr/bin/env node
// Prints songs to PDF, and checks that no page ends between a chord and its syllable.
import assert from "node:assert/strict";
import { inflateSync } from "node:zlib";
import { withSite } from "./support/chromium.mjs";

// In a PDF, it's the size of the type that tells a chord from a syllable.
const syllablePixels = 16;
const chordPixels = 0.82 * syllablePixels;

// For each page, the size of each piece of text on it.
function textSizes(pdf) {
  const streamStart = /<<\/Filter \/FlateDecode\n\/Length (\d+)>> stream\n/g;
  return [...pdf.toString("latin1").matchAll(streamStart)]
    .map(found => pdf.subarray(found.index + found[0].length).subarray(0, Number(found[1])))
    .map(stream => [...inflateSync(stream).toString("latin1").matchAll(/^\/F\d+ ([\d.]+) Tf$/gm)])
    .filter(texts => texts.length > 0)
    .map(texts => texts.map(text => Number(text[1])));
}

// Each syllable of the song has to have the chord G.
async function checkPages(tab, song, paper) {
  const { data } = await tab("Page.printToPDF", paper);
  const pages = textSizes(Buffer.from(data, "base64"));
  const [chords, syllables] = [chordPixels, syllablePixels].map(
    pixels => pages.map(sizes => sizes.filter(size => Math.abs(size - pixels) < 0.01).length),
  );

  // The diagram's caption is in the chords' type too.
  chords[0] -= 1;
  assert.ok(pages.length > 1);
  assert.equal(syllables.reduce((sum, count) => sum + count), song.split("[G]").length - 1);
  assert.deepEqual(
    chords,
    syllables,
    `On ${JSON.stringify(paper)}, the pages have ${chords} chords, and ${syllables} syllables.`,
  );
}

await withSite(process.env.SITE, async openSong => {
  const song = "[G]o\n".repeat(80);
  await checkPages(await openSong(song), song, { paperWidth: 8.27, paperHeight: 11.69 });
});
