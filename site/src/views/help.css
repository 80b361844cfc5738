.help { width: 40rem }
header { display: flex; align-items: center; justify-content: space-between }
h2 { margin: 0 }

.notation {
  display: grid;
  grid-template-columns: fit-content(14.5rem) 1fr;
  gap: 0.55rem 1.2rem;
  margin-block: 1rem;
}

.notation dd { margin: 0 }
.notation code { color: var(--primary-text) }

@media (max-width: 36rem) { .notation { grid-template-columns: 1fr } }
