.scroller { display: grid; flex: 1; overflow-x: auto; padding: 0.6rem 0 2.3rem 2.7rem; }
.plot { position: relative; display: flex; min-width: min-content; min-height: 15rem; }

.pair {
  position: relative;
  display: flex;
  flex: 1;
  justify-content: center;
  align-items: stretch;
  gap: 2px;
  min-width: 1.9rem;
  height: auto;
  padding: 0 2px;
  border-radius: 6px 6px 0 0;
}

.pair:hover { background: color-mix(in srgb, var(--primary) 9%, transparent); }
.bar-stack { display: flex; flex: 0 1 1.3rem; flex-direction: column-reverse; }
.bar-stack i:last-child { border-radius: 3px 3px 0 0; }

i { flex: none; background-color: var(--tier, var(--muted-foreground)); transition: height 0.3s; }

.billed i, i.billed {
  background-image: repeating-linear-gradient(135deg, transparent 0 2.5px, var(--hatch) 2.5px 5px);
  box-shadow: inset 0 0 0 1px var(--tier, var(--muted-foreground));
}

.month {
  position: absolute;
  top: calc(100% + 0.3rem);
  display: grid;
  font-size: 0.78rem;
  line-height: 1.2;
  text-align: center;
}

.month small { color: var(--muted-foreground); font-size: 0.9em; }
.legend i { width: 0.8rem; height: 0.8rem; border-radius: 3px; }

@media (max-width: 560px) {
  .pair { min-width: 1.35rem; }
  .month { font-size: 0.64rem; }
}

@media (prefers-reduced-motion: reduce) { i { transition: none; } }
