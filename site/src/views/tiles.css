.tiles { position: relative; height: 3.9rem }

.tile {
  position: absolute;
  max-width: 4.75rem;
  height: 100%;
  min-width: 0;
  padding: 0 1.5px;
  translate: -50%;
  background: none;
  opacity: 1;
  container-type: inline-size;
  transition: left 0.35s cubic-bezier(0.3, 1.15, 0.5, 1);
  touch-action: none;
  user-select: none;
  cursor: grab;
}

.tile:disabled { cursor: default }

.face {
  --disc: min(2rem, 92cqi);
  display: flex;
  flex-direction: column;
  align-items: center;
  justify-content: center;
  width: 100%;
  height: 100%;
  padding-bottom: 3px;
  border-radius: 7px;
  color: var(--ink);
  background: var(--ivory);
  box-shadow: inset 0 -4px #d6c9ac;
  transition: translate 0.12s, background 0.12s, opacity 0.12s;
}

.name { font: 600 0.8rem/1.3 var(--font-heading) }
@container (width < 2.4rem) { .name, .word { display: none } }

.carried { z-index: 2; transition: none; cursor: grabbing }
.target .face { opacity: 0.55; outline: 2px dashed var(--brass); outline-offset: 2px }

.belongs {
  position: absolute;
  top: -0.7rem;
  left: 50%;
  padding: 0 0.3rem;
  translate: -50%;
  border-radius: 1rem;
  color: #fff;
  background: #ad2f24;
  font-size: 0.7rem;
  font-weight: 600;
  line-height: 1rem;
  white-space: nowrap;
}

.sounding .face { background: color-mix(in srgb, var(--key) 55%, #fff) }

.carried .face, [aria-pressed="true"] .face {
  translate: 0 -9px;
  background: color-mix(in srgb, var(--key) 45%, #fff);
  box-shadow: inset 0 -4px #0002, 0 8px 14px #000a;
}
