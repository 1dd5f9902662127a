form { display: flex; flex-flow: row wrap; gap: 0.5rem; }
button { align-self: end; }
p { flex: 1 1 100%; }
.hint { margin: 0; }
