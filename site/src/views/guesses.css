.gaps { display: grid; gap: 2px; width: 100% }
.tries, .guesses { display: flex; justify-content: center; gap: 5px; min-width: 0 }
.gaps button { flex: 0 1 2.9rem; min-width: 0; height: 1.85rem; min-height: 0; padding: 0; touch-action: manipulation }
.tries button { height: 1.6rem; border-radius: var(--radius) var(--radius) 0 0; background: #e2b45c66 }
.tries button:active { background: var(--brass) }
.guesses button { border-radius: 0 0 var(--radius) var(--radius); font: 600 1.15rem var(--font-heading) }
.guesses [aria-pressed="true"] { color: var(--ivory); background: var(--ink) }

.foot { display: flex; align-items: center; gap: 0.5rem; width: min(100%, 25rem); min-height: 2.25rem }
.foot :global(p) { flex: 1; font-size: 0.82rem; text-align: left }
.foot :global(b) { display: block }

@media (width < 40rem) {
  .tries, .guesses { gap: 2px }
  .gaps button { height: 2.2rem }
  .foot button :global(svg) { display: none }
}

@media (forced-colors: active) {
  .guesses [aria-pressed="true"] { color: HighlightText; background: Highlight; outline-color: CanvasText }
}
