#!/usr/bin/env node
// Prints songs to PDF, and checks on which page each section begins.
import assert from "node:assert/strict";
import { withSite } from "./support/chromium.mjs";
import { a4, letter, shorterAndShorter } from "./support/papers.mjs";
import { headingPixels, isNear, printedSizes, syllablePixels } from "./support/pdf.mjs";

async function checkShortIntro(openSong) {
  const lines = "[G]Row the [C]boat a[D]shore\n".repeat(24);
  const tab = await openSong(`{title: Long}\nIntro: [G] [C]\n\n${lines}`);
  for (const paper of [a4, letter]) {
    const pages = await printedSizes(tab, paper);
    const syllables = pages.map(sizes => sizes.filter(isNear(syllablePixels)).length);

    // A line has five syllables, and the intro has only a space.
    assert.ok(
      pages.length === 2 && syllables[0] >= 5,
      `On ${JSON.stringify(paper)}, the pages have ${syllables} syllables.`,
    );
  }
}

// From A4 down, in steps that move the page's end from below a section's start to above it.
const papers = shorterAndShorter(a4, { count: 12, step: 0.15 });

// Each line has one syllable, and the section comes after this many.
const linesAbove = 16;

// For each paper, the page of the section's heading, if it has one, and of each of its lines.
async function placesOf(openSong, top, count) {
  const tab = await openSong(`${"[G]o\n".repeat(linesAbove)}\n${top}${"[G]o\n".repeat(count)}`);
  const places = [];
  for (const paper of papers) {
    const pages = await printedSizes(tab, paper);
    const pagesWith = pixels => pages.flatMap(
      (sizes, page) => sizes.filter(isNear(pixels)).map(() => page),
    );

    const lines = pagesWith(syllablePixels).slice(linesAbove);
    assert.equal(lines.length, count);
    places.push({ heading: pagesWith(headingPixels).at(-1) ?? lines[0], lines });
  }

  return places;
}

async function checkSections(openSong, top) {
  // A section of one line shows where there's room for a heading and a line.
  const room = (await placesOf(openSong, top, 1)).map(({ lines }) => lines[0]);
  assert.ok(room.includes(0) && room.includes(1));
  for (const count of [12, 13, 40]) {
    (await placesOf(openSong, top, count)).forEach(({ heading, lines }, at) => {
      const what = `On ${JSON.stringify(papers[at])}, ${JSON.stringify(top)} with ${count} lines`;
      assert.equal(heading, lines[0], `${what} is parted from its heading.`);
      if (count > 12) assert.ok(lines[0] <= room[at], `${what} leaves a gap above it.`);
      else assert.equal(lines[0], lines.at(-1), `${what} isn't whole.`);
    });
  }
}

await withSite(process.env.SITE, async openSong => {
  for (const top of ["", "Verse 2:\n", "Key change: A\nChorus:\n"]) await checkSections(openSong, top);
  await checkShortIntro(openSong);
});
