#!/usr/bin/env node
// Prints songs that change key to PDF, and checks that no page ends with a change's mark.
import assert from "node:assert/strict";
import { withSite } from "./support/chromium.mjs";
import { a6, shorterAndShorter } from "./support/papers.mjs";
import { chordPixels, isNear, markPixels, printedSizes } from "./support/pdf.mjs";

// After each mark, the same page has a chord.
async function checkMarks(tab, text, paper) {
  const pages = await printedSizes(tab, paper);
  const [lastMarks, lastChords] = [markPixels, chordPixels].map(
    pixels => pages.map(sizes => sizes.findLastIndex(isNear(pixels))),
  );

  assert.ok(pages.length > 1 && lastMarks.some(at => at >= 0));
  lastMarks.forEach((at, page) => assert.ok(
    at < 0 || at < lastChords[page],
    `On ${JSON.stringify(paper)}, a mark ends page ${page + 1} of ${JSON.stringify(text.slice(0, 60))}…`,
  ));
}

// Marks between short lines, above headings, and above lines and words that fill pages.
const inBothKeys = text => `Key change: A\n${text}\nKey change: G\n${text}\n`;
const songs = [
  inBothKeys("[G]o").repeat(15),
  inBothKeys("Chorus:").repeat(8),
  inBothKeys("[G]o ".repeat(200)),
  inBothKeys("[G]o".repeat(200)),
  inBothKeys("Bridge:\n" + "[G]o ".repeat(200)),
].map(text => `{key: G}\nChorus:\n[G]o\n${text}`);

// From A6 down, in steps that move the page's end through the whole height of a mark and a line.
const papers = shorterAndShorter(a6, { count: 7, step: 0.15 });

await withSite(process.env.SITE, async openSong => {
  for (const text of songs) {
    const tab = await openSong(text);
    for (const paper of papers) await checkMarks(tab, text, paper);
  }
});
