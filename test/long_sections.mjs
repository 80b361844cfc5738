#!/usr/bin/env node
// Prints songs to PDF, and checks on which page each section begins.
import assert from "node:assert/strict";
import { withSite } from "./support/chromium.mjs";
import { printedSizes, syllablePixels } from "./support/pdf.mjs";

const a4 = { paperWidth: 8.27, paperHeight: 11.69 };
const letter = { paperWidth: 8.5, paperHeight: 11 };

const isNear = (size, pixels) => Math.abs(size - pixels) < 0.01;

async function checkShortIntro(openSong) {
  const lines = "[G]Row the [C]boat a[D]shore\n".repeat(24);
  const tab = await openSong(`{title: Long}\nIntro: [G] [C]\n\n${lines}`);
  for (const paper of [a4, letter]) {
    const pages = await printedSizes(tab, paper);
    const syllables = pages.map(sizes => sizes.filter(size => isNear(size, syllablePixels)).length);

    // A line has five syllables, and the intro has only a space.
    assert.ok(
      pages.length === 2 && syllables[0] >= 5,
      `On ${JSON.stringify(paper)}, the pages have ${syllables} syllables.`,
    );
  }
}

await withSite(process.env.SITE, async openSong => {
  await checkShortIntro(openSong);
});
