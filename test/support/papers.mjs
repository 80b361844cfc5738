// Sizes of paper, in inches, as Chromium's printing takes them.
export const a4 = { paperWidth: 8.27, paperHeight: 11.69 };
export const a6 = { paperWidth: 4.13, paperHeight: 5.83 };
export const letter = { paperWidth: 8.5, paperHeight: 11 };

// Begins with this paper, and makes each of the others `step` inches shorter than the one before.
export function shorterAndShorter(paper, { count, step }) {
  return Array.from({ length: count }, (_, at) => ({
    ...paper,
    paperHeight: Math.round(100 * (paper.paperHeight - step * at)) / 100,
  }));
}
