.grid-lines { position: absolute; inset: 0; pointer-events: none; }
.grid-lines div { position: absolute; inset-inline: 0; border-top: 1px solid var(--border); }

span {
  position: absolute;
  right: calc(100% + 0.4rem);
  translate: 0 -55%;
  color: var(--muted-foreground);
  font-size: 0.72rem;
}
