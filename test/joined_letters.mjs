#!/usr/bin/env node
// Prints words to PDF with chords inside them and without, and checks that the browser draws the
// same forms of their letters. So the font judges which letters join, and no list of ours does.
import assert from "node:assert/strict";
import { writeFileSync } from "node:fs";
import { isDeepStrictEqual } from "node:util";
import { withSite } from "./support/chromium.mjs";
import { printedTexts, syllablePixels } from "./support/pdf.mjs";

// A font draws what's invisible as a space, which is its fourth glyph.
const space = "0003";

// Arabic's letters, the stroke that stretches a word, and more from Persian and Urdu.
const letters = [..."ءآأؤإئابةتثجحخدذرزسشصضطظعغفقكلمنهوىيـپچژکگیٹڈںھ"];

// These join on both sides, on one, and on neither. Lam and alef also share a sign.
const neighbours = [..."بلاوء،٢"];
const [fatha, shadda, nonJoiner, joiner] = "\u064e\u0651\u200c\u200d";

const pairs = letters.flatMap(letter => neighbours.flatMap(other => [[letter, other], [other, letter]]));
const few = neighbours.flatMap(before => neighbours.map(after => [before, after]));
const words = (chosen, between) => chosen.map(([before, after]) => `س${before}${between}${after}م`);

const songs = {
  "every letter": words(pairs, "[G]"),
  "a wide chord": words(few, "[G]").map(word => `[F#m7b5/C]${word}`),
  "two signs": words(few, "[G][*softly]"),
  "vowel marks": words(few, `${shadda}${fatha}[G]`),
  "a chord before a vowel mark": words(few, `[G]${fatha}`),
  "a typed non-joiner": [...words(few, `${nonJoiner}[G]`), ...words(few, `[G]${nonJoiner}`)],
  "a typed joiner": [...words(few, `${joiner}[G]`), ...words(few, `[G]${joiner}`)],
  "a space": [...words(few, " [G]"), ...words(few, "[G] ")],
  "an English line": words(few, "[G]").map(word => `Oh ${word} you`),
  "a chord on each letter": few.map(([before, after]) => `[G]ب[G]ع[G]${after}[G]ب${before}[G]م`),
};

// A tall letter at the edge of a page is drawn on the next one too.
const onePage = { paperHeight: 400 };

// How often each glyph of the words is drawn.
async function glyphsOf(tab) {
  const counts = {};
  for (const { size, glyphs } of (await printedTexts(tab, onePage)).flat()) {
    if (size !== syllablePixels) continue;
    for (const glyph of glyphs) if (glyph !== space) counts[glyph] = (counts[glyph] ?? 0) + 1;
  }

  return counts;
}

await withSite(process.env.SITE, async openSong => {
  if (Object.keys(await glyphsOf(await openSong("ععع"))).length < 3) {
    return writeFileSync(process.env.SKIP_FILE, "There's no font that joins Arabic.");
  }

  const changed = [];
  for (const [name, lines] of Object.entries(songs)) {
    const text = lines.join("\n");
    const plain = await glyphsOf(await openSong(text.replaceAll(/\[.*?\]/g, "")));
    if (!isDeepStrictEqual(await glyphsOf(await openSong(text)), plain)) changed.push(name);
  }

  assert.equal(changed.length, 0, `Letters change their forms with ${changed.join(", ")}.`);
});
