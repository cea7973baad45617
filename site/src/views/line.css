.bench {
  --above-line: 6.75rem;
  grid-area: line;
  align-self: start;
  padding: 0.75rem 1.1rem 0.5rem;
  border-radius: 10px;
  background: #ffffff09;
  box-shadow: inset 0 0 0 1px #ffffff12;
}

.heading { display: flex; flex-wrap: wrap; align-items: center; gap: 0.25rem 0.6rem; min-height: 2rem }
h2 { font-size: 1.25rem }
p { flex: 1; padding-top: 2px; color: var(--faded); line-height: 1.25 }

.ruler { position: relative; height: 1.7rem; margin-top: 6px; border-top: 2px solid var(--brass) }

.tick {
  position: absolute;
  padding-top: 8px;
  translate: -50%;
  min-width: 2px;
  color: var(--brass);
  background: linear-gradient(#e2b45c88 0 0) top / 1px 5px no-repeat;
  font: 600 0.95rem/1.15 var(--font-heading);
}

.string { background: linear-gradient(var(--brass) 0 0) top / 2px 7px no-repeat }
.ends { display: flex; justify-content: space-between; color: var(--faded); font-size: 0.75rem }

@media (height < 48rem) and (width >= 62rem) {
  .bench { --above-line: 5rem; padding-top: 0.5rem }
}

@media (width < 40rem) {
  .bench { padding: 0.5rem }
  h2 { flex: 1; font-size: 1.1rem; white-space: nowrap }
  .heading { column-gap: 0.35rem }
  .heading :global(button svg) { display: none }
  p { order: 1; flex-basis: 100%; min-height: 2.2rem; font-size: 0.82rem }
}
