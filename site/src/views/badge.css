.disc {
  display: inline-grid;
  flex: none;
  place-items: center;
  width: var(--disc, 1.75rem);
  height: var(--disc, 1.75rem);
  border-radius: 50%;
  color: #241a12;
  background: var(--key);
  box-shadow: inset 0 0 0 1px #0002;
}

.disc :global(svg) { width: 60%; height: 60% }
.discs { display: inline-flex; gap: 2px }
