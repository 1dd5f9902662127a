.workings { width: min(44rem, 100% - 2rem); max-width: none; }

.sides {
  display: grid;
  grid-template-columns: repeat(auto-fit, minmax(15rem, 1fr));
  gap: 1rem;
  margin-block: 1rem;
}

section {
  display: flex;
  flex-direction: column;
  gap: 0.3rem;
  padding: 1rem;
  border-radius: var(--radius);
  background: var(--muted);
}

h3, h4, p { margin: 0; }
h3 { margin-bottom: 0.3rem; font-size: 1.1rem; }
h4 { margin-top: 0.4rem; color: var(--muted-foreground); font-size: 0.8rem; }

.item { display: flex; align-items: center; gap: 0.5rem; font-variant-numeric: tabular-nums; }
.item > :last-child { margin-left: auto; }
.item:has(+ .total) { margin-bottom: 0.4rem; }
.total {
  margin-top: auto;
  padding-top: 0.5rem;
  border-top: 1px solid var(--input);
  font-weight: 700;
}

footer { display: flex; justify-content: space-between; align-items: center; }
footer p { font-size: 1.1rem; }
