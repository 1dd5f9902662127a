.desk { align-items: start; }
.tools { position: sticky; top: 1rem; display: grid; gap: 1.1rem; }
.held { justify-content: center; align-items: center; min-height: 12rem; text-align: center; }
.held p { max-width: 44rem; }
.held .row { justify-content: center; }
.held > :global(svg) {
  width: 2.6rem;
  height: 2.6rem;
  color: var(--primary-text);
  stroke-width: 1.3;
}

@media (max-width: 940px) { .tools { position: static; order: -1; } }
