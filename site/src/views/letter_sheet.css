/* It's a sheet of paper, so it stays white in dark mode. */
.letter {
  display: grid;
  grid-template-columns: minmax(0, 1fr);
  gap: 0.9rem;
  padding: clamp(1rem, 5vw, 3.8rem);
  border-radius: 3px;
  background: #fff;
  box-shadow: 0 1px 2px #0002, 0 10px 30px #0001;
  color: #1c1c1a;
  font: 1.03rem/1.45 var(--font-heading);
}

p { margin: 0; white-space: pre-line; overflow-wrap: anywhere; }
.sender { text-align: right; }
h2, h3 { margin: 0.4rem 0; color: inherit; font-size: 1.1rem; }

.scroller { overflow-x: auto; }
table { width: 100%; font-size: 0.92rem; font-variant-numeric: lining-nums tabular-nums; }

th, td {
  height: auto;
  padding: 0.22rem 0 0.22rem 0.9rem;
  border-bottom: 1px solid #e4e1da;
  color: inherit;
  font-size: inherit;
  text-align: right;
  white-space: nowrap;
}

th { border-color: #1c1c1a; font-weight: 700; }
tr > :first-child { padding-left: 0; text-align: left; }
tfoot td { border-top: 1px solid #1c1c1a; border-bottom: 0; font-weight: 700; }
#letter-readings tr > :nth-child(n + 3) { padding-left: 2rem; text-align: left; }

@media print {
  .letter { display: block; padding: 0; box-shadow: none; font-size: 11pt; }
  .letter > * { margin-bottom: 0.8em; }
  .scroller { overflow: visible; }
  section { break-inside: avoid; }
  tfoot { display: table-row-group; }
}
