.fingerings {
  display: grid;
  grid-template-columns: repeat(auto-fill, minmax(3.6em, 1fr));
  gap: 0.6em 0;
  margin: 0.9em -0.6em 0;
  font-size: min(1em, 4.5vw);
}

figure { margin: 0; text-align: center; break-inside: avoid }
figcaption { margin: 0; color: var(--primary-text); font-size: 0.82em; font-weight: 700 }
small { display: block; color: var(--muted-foreground); font-size: 0.62em; line-height: 1.3 }

.no-shape {
  display: grid;
  place-items: center;
  aspect-ratio: 1;
  margin: 0.9em 14% 0.2em;
  border: 1px dashed var(--input);
  border-radius: 4px;
  color: var(--muted-foreground);
  font-size: 0.6em;
  line-height: 1.2;
}

button { display: block; width: 100%; padding: 0; border-radius: 6px }
button:hover { background: var(--selected) }
button:active .press rect { fill: var(--primary) }

svg { display: block; width: 100%; overflow: visible }
line { stroke: var(--input); stroke-width: 0.8; stroke-linecap: square }
.nut { stroke: var(--foreground); stroke-width: 2.4 }
.open, .unplayed { fill: none; stroke: var(--muted-foreground); stroke-width: 1 }
.top-fret { fill: var(--foreground); font-size: 9px; text-anchor: end }
.press rect { fill: var(--foreground) }

.press text {
  fill: var(--paper);
  font-size: 7.5px;
  font-weight: 700;
  text-anchor: middle;
  dominant-baseline: central;
}
