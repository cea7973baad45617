.dots { display: inline-flex; gap: 2px }
.dot { width: 7px; height: 7px; border: 1px solid var(--faded); border-radius: 50% }

ul { display: grid; gap: 0.45rem; margin: 0; padding: 0.6rem 0 0; list-style: none }
li { display: flex; align-items: center; gap: 0.6rem; margin: 0; line-height: 1.25 }
strong { font: 600 1rem var(--font-heading) }
small { display: block; color: var(--pencil) }
.missed { color: var(--pencil) }

.medal {
  display: grid;
  flex: none;
  place-items: center;
  width: 2.2rem;
  height: 2.2rem;
  border: 1px dashed var(--pencil);
  border-radius: 50%;
}

.won { border: 1px solid #a87a22; color: #3d2a08; background: linear-gradient(150deg, #fbe39b, #dba636) }

/* The browser would take the gold away, so a medal that's won is filled with the text's color. */
@media (forced-colors: active) {
  .dot, .won { forced-color-adjust: none; border-color: currentColor }
  .dot.won { color: inherit; background: currentColor }
  .medal.won { color: Canvas; background: CanvasText }
}
