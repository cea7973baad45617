.picker :global([role="tablist"]) { gap: 2px; margin: 0; padding: 0; border: 0; box-shadow: none }

.picker :global([role="tab"]) {
  flex-direction: column;
  gap: 0;
  height: auto;
  padding: 0.3rem 0.6rem;
  border: 0;
  border-radius: var(--radius);
  color: var(--faded);
  box-shadow: none;
}

.picker :global([aria-selected="true"]) { color: var(--ivory); background: #ffffff17; box-shadow: inset 0 -2px var(--brass) }
.title { font: 600 1rem/1.2 var(--font-heading) }
small { display: flex; align-items: center; gap: 5px; color: inherit; font-size: 0.7rem; line-height: 1.3 }

@media (width < 72rem) {
  .picker :global([role="tab"]) { flex: 1; min-width: 0; padding-inline: 0 }
}

@media (width < 40rem) {
  .title { font-size: 0.9rem }
  .size { display: none }
  small { height: 0.8rem }
}

/* The browser doesn't recolor the chosen tab or the medals, so they take the theme's colors here. */
@media (forced-colors: active) {
  .picker :global([role="tab"]) { color: ButtonText }

  .picker :global([aria-selected="true"]) {
    color: HighlightText;
    background: Highlight;
    box-shadow: none;
    outline-color: currentColor;
    outline-offset: -3px;
  }
}
