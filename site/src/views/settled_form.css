form { display: flex; flex-flow: row wrap; align-items: end; gap: 0.5rem; }
p { flex: 1 1 100%; }
