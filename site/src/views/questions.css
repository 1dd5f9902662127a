.questions { outline: none; gap: 0.75rem; }

.count {
  display: flex;
  align-items: center;
  gap: 0.4rem;
  color: var(--caution);
  font-size: 0.85rem;
  font-weight: 600;
}

.count.clear { color: var(--credit); }
.explanation { font-size: 0.92rem; }
.onward { margin-top: auto; }
.answers { display: flex; flex-wrap: wrap; gap: 0.4rem; }

.evidence { display: flex; flex-wrap: wrap; align-items: start; gap: 0.5rem; }
.evidence > :global(svg) { margin-top: 0.75rem; color: var(--muted-foreground); }
figure { margin: 0; }
figcaption { margin-top: 0.25rem; color: var(--muted-foreground); font-size: 0.78rem; }

.register {
  display: flex;
  gap: 2px;
  padding: 4px;
  border-radius: 6px;
  background: #24393e;
  font: 700 1.15rem/2rem ui-monospace, "Liberation Mono", monospace;
}

.register span {
  width: 1.3rem;
  border-radius: 2px;
  background: linear-gradient(#bdb8ab, #fff 30% 70%, #bdb8ab);
  color: #14262b;
  text-align: center;
}

.register .lit { background: linear-gradient(#c8912a, var(--lamp) 30% 70%, #c8912a); }

ul { margin: 0; padding: 0; list-style: none; font-size: 0.9rem; }
.waiting { margin-top: auto; color: var(--muted-foreground); }

li {
  display: flex;
  justify-content: space-between;
  align-items: baseline;
  gap: 0.5rem;
  margin: 0;
  padding-block: 0.45rem;
  border-top: 1px solid var(--border);
}

.waiting li:last-child { padding-bottom: 0; }
