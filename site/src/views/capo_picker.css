.hint { margin: 0.4rem 0 0.6rem; color: var(--muted-foreground); font-size: 0.8rem }

.capos { display: grid; gap: 0.3rem; margin: 0; padding: 0; list-style: none }
.capos li { margin: 0 }

button {
  display: grid;
  grid-template-columns: 1fr;
  gap: 0.25rem;
  width: 100%;
  padding: 0.4rem 0.55rem 0.5rem;
  border: 1px solid var(--border);
  border-radius: 8px;
  background: var(--card);
}

button:hover { border-color: var(--input) }
button[aria-pressed="true"] { border-color: var(--primary); box-shadow: 0 0 0 1px var(--primary) }

.summary { display: flex; flex-wrap: wrap; align-items: center; gap: 0 0.35rem; font-size: 0.78rem }
.summary b { font-size: 0.88rem }
.score { margin-left: auto }

.best {
  padding: 0 0.35rem;
  border-radius: 1rem;
  background: var(--success);
  color: var(--card);
  font-size: 0.68rem;
  font-weight: 700;
}

.shapes {
  display: flex;
  flex-wrap: wrap;
  gap: 0.15rem;
  color: var(--muted-foreground);
  font-size: 0.74rem;
}

.shapes span, .easy { padding: 0 0.22rem; border-radius: 4px }
.easy { background: var(--success-soft); color: var(--success); font-weight: 700 }

.neck { display: block; width: 100%; max-width: 26rem }
.wood { fill: #54362a }
.inlay { fill: #e9dfcd }
.wire { stroke: #b9b0a4; stroke-width: 1.5 }
.nut { stroke: #f3ead8; stroke-width: 4 }
.string { stroke: #e3d2b0 }
.clamp { fill: #e8743b; stroke: #7a2d0e; transition: translate 200ms, opacity 200ms }
.parked { opacity: 0.45 }
text { fill: var(--muted-foreground); font-size: 9px; text-anchor: middle }
.fret { fill: transparent; cursor: pointer }
.fret:hover { fill: #e8743b22 }

@media (prefers-reduced-motion) { .clamp { transition: none } }
