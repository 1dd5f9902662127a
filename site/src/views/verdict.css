.verdict {
  display: grid;
  grid-template-columns: 1fr minmax(0, 25rem);
  gap: 2rem;
  min-height: 13.5rem;
}

.words { display: grid; gap: 0.6rem; align-content: center; padding-bottom: 1.4rem; }
.words > * { margin: 0; }
.eyebrow, dt { color: var(--mist); font-size: 0.85rem; letter-spacing: 0.02em; }
h2 { font-size: clamp(1.7rem, 3.3vw, 2.6rem); font-weight: 400; line-height: 1.15; }
h2 strong { color: var(--lamp); font-weight: 700; }
.shortfall { font-size: 1.05rem; font-weight: 600; }
.settled { color: var(--mist); }
.pitch { max-width: 36rem; color: var(--mist); font-size: 1.05rem; }
.preview { color: var(--lamp); font-size: 0.85rem; }
.preview button { color: inherit; font: inherit; }

dl { display: flex; flex-wrap: wrap; gap: 0.5rem 2.5rem; }
dd { display: inline; margin: 0; font-size: 1.3rem; font-weight: 600; }
dd + dd { margin-left: 0.4rem; color: var(--mist); font-size: 0.9rem; font-weight: 400; }

@media (max-width: 820px) {
  .verdict { grid-template-columns: 1fr; min-height: 0; }
  dd + dd { display: block; margin: 0; }
}
