.tier-rows { display: grid; gap: 0.5rem; }
.tier-rows > .link { justify-self: start; }

.tier-row {
  display: grid;
  grid-template-columns: auto minmax(0, 4fr) minmax(0, 5fr) 2rem;
  align-items: center;
  gap: 0.4rem;
}

p {
  display: flex;
  align-items: center;
  gap: 0.4rem;
  width: 3.2rem;
  margin: 0;
  white-space: nowrap;
}

.price { grid-column: 3; }
input { width: 100%; min-width: 0; }

@media (max-width: 480px) { .price > :last-child { display: none; } }
