.rates {
  display: grid;
  grid-template-columns: repeat(auto-fill, minmax(min(19rem, 100%), 1fr));
  gap: 1rem;
}

.rate {
  display: grid;
  gap: 0.8rem;
  padding: 1rem;
  border: 1px solid var(--border);
  border-radius: var(--radius);
}

.rate header { display: flex; justify-content: space-between; align-items: start; }
h3 { margin: 0; font-size: 1.15rem; }
.terms { color: var(--muted-foreground); font-size: 0.85rem; }

.stairs { display: flex; gap: 3px; height: 10rem; margin: 0; padding: 0; }
li {
  display: flex;
  flex: 1;
  flex-direction: column;
  justify-content: end;
  gap: 0.2rem;
  margin: 0;
  text-align: center;
}

li i { border-radius: 4px 4px 0 0; background: var(--tier); }
li small { height: 2.3em; line-height: 1.15; }
