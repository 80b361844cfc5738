@import "stet/look";

@palette { color: #b4461b; gray: warm }

:root {
  --font-lyric: "Iowan Old Style", Charter, Georgia, "Liberation Serif", serif;
  --paper: light-dark(#fffdf8, #24201d);
  --desk: light-dark(#efe8dc, #151210);
}

.app { display: flex; flex-direction: column }
.app > main { flex: 1; min-height: 0 }

@media screen {
  .app { height: 100dvh }
  .desk { height: 100%; overflow: auto; padding: clamp(0.5rem, 4%, 2rem); background: var(--desk) }
}

.tools { height: 100%; overflow: auto; padding: 0 1rem 1rem }
.tools h2 { margin: 0.9rem 0 0.5rem; font-size: 0.95rem }
