#running { --used: #23899a; --billed: #d9553f; }
.plot { position: relative; flex: 1; min-height: 14rem; margin: 0.9rem 0.9rem 2.3rem 2.7rem; }
svg { position: absolute; inset: 0; width: 100%; height: 100%; overflow: visible; }

polygon { fill: var(--billed); opacity: 0.13; }
polyline {
  fill: none;
  stroke-width: 2.5;
  stroke-linecap: round;
  vector-effect: non-scaling-stroke;
}

polyline.used { stroke: var(--used); }
polyline.billed { stroke: var(--billed); stroke-width: 2; stroke-dasharray: 6 5; }
polyline.unmeasured { stroke: var(--muted-foreground); stroke-dasharray: 0.1 6; }

i { width: 1.3rem; border-top: 3px solid var(--used); }
i.billed { border-top: 2px dashed var(--billed); }
i.unmeasured { border-top: 3px dotted var(--muted-foreground); }

.month {
  position: absolute;
  top: calc(100% + 0.4rem);
  display: grid;
  translate: -50%;
  font-size: 0.78rem;
  line-height: 1.2;
  text-align: center;
}

.month small { color: var(--muted-foreground); font-size: 0.9em; }

.dot {
  position: absolute;
  width: 9px;
  height: 9px;
  min-height: 0;
  padding: 0;
  border: 0;
  border-radius: 50%;
  background: var(--used);
  translate: -50% 50%;
}

.dot::after { content: ""; position: absolute; inset: -6px; }
.dot:hover { box-shadow: 0 0 0 3px var(--used); }
.dot.doubted { z-index: 1; background: #e9a930; box-shadow: 0 0 0 2px #e9a930; }

.dot span {
  position: absolute;
  right: 0;
  bottom: 150%;
  font-size: 0.72rem;
  font-weight: 600;
  white-space: nowrap;
}
