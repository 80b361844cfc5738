.editor { display: flex; flex-direction: column; height: 100%; background: var(--card) }

.syntax {
  margin: 0;
  padding: 0.6rem 0.8rem;
  border-bottom: 1px solid var(--border);
  background: var(--background);
  color: var(--muted-foreground);
  font-size: 0.8rem;
}

/* The field fills whatever the hint and the problems leave of the pane. */
.editor > :global(.viewer-frame) {
  --code-min-height: 100cqh;
  --code-max-height: 100cqh;
  container-type: size;
  flex: 1;
  border: 0;
  border-radius: 0;
  outline-offset: -2px;
}

.editor :global(.is-marked) {
  border-radius: 3px;
  background: var(--selected);
  color: var(--primary-text);
}

.problems {
  max-height: 25%;
  margin: 0;
  padding: 0;
  overflow: auto;
  list-style: none;
  background: var(--warning-soft);
}

.problems li { margin: 0 }

.problems button {
  display: flex;
  justify-content: start;
  gap: 0.5rem;
  width: 100%;
  padding: 0.35rem 0.8rem;
  color: var(--warning);
  font-size: 0.82rem;
}

.offer {
  display: flex;
  align-items: center;
  justify-content: space-between;
  gap: 0.75rem;
  margin: 0;
  padding: 0.5rem 0.8rem;
  background: var(--selected);
  font-size: 0.82rem;
}

.offer button { flex: none; background: var(--card); box-shadow: 0 0 0 1px var(--border) }
