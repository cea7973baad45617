.keyboard {
  display: flex;
  padding-bottom: 4px;
  border-top: 6px solid #8e1f24;
  background: #0a0706;
  container-type: inline-size;
}

.piano-key {
  --disc: clamp(1.6rem, 7cqi, 2.6rem);
  display: flex;
  flex: 1;
  flex-direction: column;
  align-items: center;
  justify-content: end;
  gap: 4px;
  min-width: 0;
  height: 8.25rem;
  margin-inline: 1.5px;
  padding: 0 0 0.85rem;
  border-radius: 0 0 7px 7px;
  color: var(--ink);
  background: linear-gradient(#b9ad94, #f1e8d3 12%, #fffbf0 85%);
  box-shadow: inset 0 -8px #d6c9ac;
  transform-origin: top;
  transition: transform 80ms, box-shadow 80ms;
  touch-action: manipulation;
  user-select: none;
  cursor: pointer;
}

.black-key {
  --width: clamp(1rem, 5.5cqi, 2.6rem);
  z-index: 1;
  flex: none;
  width: var(--width);
  height: 3.4rem;
  margin-inline: calc(var(--width) / -2);
  border-radius: 0 0 4px 4px;
  background: linear-gradient(#0c0908, #39322e 82%, #12100e 84%);
  box-shadow: inset 0 0 0 2px #0c0908, 2px 3px 4px #0006;
  pointer-events: none;
}

.piano-key:disabled { opacity: 0.7; cursor: default }
.piano-key.down:disabled { opacity: 1 }
.piano-key:focus-visible { outline: 3px solid var(--ink); outline-offset: -7px }
.name { font: 600 clamp(0.7rem, 3cqi, 1rem) var(--font-heading) }

@media (hover: hover) {
  .piano-key:hover { background: linear-gradient(#b9ad94, #f7f0df 12%, #fff 85%) }
}

.piano-key.down {
  background: linear-gradient(#8f846e, #e2d7bd 25%, color-mix(in srgb, var(--key) 55%, #fff));
  box-shadow: inset 0 -2px #b5a88b, inset 4px 0 6px -3px #0006, inset -4px 0 6px -3px #0006;
  transform: scaleY(1.03);
}

.hinted :global(.disc) { outline: 3px solid var(--ink); outline-offset: 2px; animation: beckon 0.7s infinite alternate }

@keyframes beckon {
  to { translate: 0 -4px }
}

@media (width < 40rem), (height < 48rem) {
  .piano-key { --disc: clamp(1.6rem, 7cqi, 2.1rem); height: 6.5rem; gap: 2px }
  .black-key { height: 2.3rem }
}
