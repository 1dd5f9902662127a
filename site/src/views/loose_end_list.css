#loose-ends { border-color: #e9a930; }
ul { display: grid; gap: 0.7rem; margin: 0; padding: 0; }
li { display: flex; flex-wrap: wrap; align-items: center; gap: 0.4rem 0.7rem; margin: 0; }
li > :global(svg) { flex: none; color: var(--caution); }
p { flex: 1 1 15rem; }
