.harbor { width: 100%; align-self: end; }

@media (prefers-reduced-motion: no-preference) {
  .afloat { animation: bob 3.5s ease-in-out 4 alternate; transform-origin: 320px 160px; }
}

@keyframes bob { to { transform: translateY(2px) rotate(-0.7deg); } }

@media (max-width: 820px) { .harbor { display: none; } }
