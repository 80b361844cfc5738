.top-bar {
  display: flex;
  align-items: center;
  gap: 0.35rem;
  padding: 0.5rem 0.75rem;
  border-bottom: 1px solid var(--border);
}

.logo {
  display: flex;
  align-items: center;
  gap: 0.5rem;
  margin-right: min(1.5vw, 1rem);
  font: 700 1.15rem var(--font-lyric);
  white-space: nowrap;
}

.logo :global(svg) { width: 1.5rem; height: 1.5rem; color: var(--primary-text) }

.song-menu { flex: 0 1 auto; min-width: 0; max-width: 22rem }
.song-name { overflow: hidden; text-overflow: ellipsis; white-space: nowrap }
.gap { flex: 1 }

@media (max-width: 30rem) { .logo { display: none } }
