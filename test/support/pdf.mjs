// Prints the page to PDF, and reads that back.
import { inflateSync } from "node:zlib";

// In a PDF, it's the size of the type that tells one kind of text from another.
export const syllablePixels = 16;
export const chordPixels = 0.82 * syllablePixels;
export const headingPixels = 0.66 * syllablePixels;
export const markPixels = 0.9 * syllablePixels;

// Gives a test of whether a size is this one, which the PDF may have rounded.
export const isNear = pixels => size => Math.abs(size - pixels) < 0.01;

// For each page, the size and the glyphs' numbers of each piece of text on it.
export async function printedTexts(tab, paper) {
  const { data } = await tab("Page.printToPDF", paper);
  const pdf = Buffer.from(data, "base64");
  const streamStart = /<<\/Filter \/FlateDecode\n\/Length (\d+)>> stream\n/g;
  return [...pdf.toString("latin1").matchAll(streamStart)]
    .map(found => pdf.subarray(found.index + found[0].length).subarray(0, Number(found[1])))
    .map(stream => inflateSync(stream).toString("latin1").split(/^\/F\d+ (?=[\d.]+ Tf$)/m).slice(1))
    .filter(texts => texts.length > 0)
    .map(texts => texts.map(text => ({
      size: parseFloat(text),
      glyphs: text.match(/(?<=<)[\dA-F]+(?=> Tj)/g)?.flatMap(run => run.match(/.{1,4}/g)) ?? [],
    })));
}

// For each page, the size of each piece of text on it.
export async function printedSizes(tab, paper) {
  return (await printedTexts(tab, paper)).map(texts => texts.map(text => text.size));
}
