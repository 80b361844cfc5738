footer {
  display: flex;
  align-items: center;
  justify-content: center;
  gap: min(3vw, 2rem);
  padding: 0.5rem 0.75rem;
  border-top: 1px solid var(--border);
}

button { flex: none }
.primary { width: 6rem }
label { flex: 0 1 11rem; gap: 0; min-width: 0; font-size: 0.78rem }
input { width: 100%; min-width: 0; margin: 0 }
