ol {
  display: grid;
  grid-template-columns: repeat(auto-fit, minmax(15rem, 1fr));
  gap: 1.1rem;
  margin: 0;
  padding: 0;
  counter-reset: step;
}

li { margin: 0; counter-increment: step; }

li::before {
  content: counter(step);
  width: 2.2rem;
  border-radius: 50%;
  background: var(--lamp);
  color: var(--water);
  font-weight: 700;
  line-height: 2.2rem;
  text-align: center;
}

li.done::before { content: "✓"; background: var(--credit); color: var(--panel); }
footer { display: flex; align-items: center; gap: 0.8rem; margin-top: auto; }
