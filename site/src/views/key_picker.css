.stepper { display: flex; gap: 0.4rem }
.stepper > * { height: 2.6rem }
.stepper button { width: 2.6rem }
select { flex: 1; min-width: 0; font-size: 1.1rem; font-weight: 700 }

p {
  display: flex;
  justify-content: space-between;
  align-items: center;
  height: 1.5rem;
  margin: 0.25rem 0 0;
  color: var(--muted-foreground);
  font-size: 0.8rem;
}
