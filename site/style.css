@import "stet/look";

@palette { color: #b4461b; gray: warm }

:root {
  --font-lyric: "Iowan Old Style", Charter, Georgia, "Liberation Serif", serif;
  --paper: light-dark(#fffdf8, #24201d);
  --desk: light-dark(#efe8dc, #0f0d0c);
}

/* The whole page takes dropped files, but shouldn't look like a drop zone until one comes. */
.app { gap: 0; padding: 0; border: 0; border-radius: 0 }
.app.dropping > main { opacity: 0.4 }

@media screen {
  .app { display: flex; flex-direction: column; height: 100dvh }
  .app > main { flex: 1; min-height: 0 }

  .one-part { display: flex; flex-direction: column }
  .one-part [role="tablist"] { flex: none; margin: 0 }
  .one-part [role="tab"] { flex: 1 }
  .one-part [role="tabpanel"] { flex: 1; min-height: 0; margin: 0; padding: 0 }

  .desk, .tools { height: 100%; overflow: auto }
  .desk { padding: clamp(0.5rem, 3%, 2rem); background: var(--desk) }
  .tools { padding: 0 1rem 1rem }
  .tools h2 { margin: 0.9rem 0 0.5rem; font-size: 0.95rem }

  .print-only { display: none }
}

/* Only the sheet is printed, free of the boxes that it scrolls in. */
@media print {
  :root { --paper: white; --background: white; --sheet-size: 12pt }
  .app :has(.paper) { display: contents !important }
  .app :not(:has(.paper), .paper, .paper *) { display: none !important }
}
