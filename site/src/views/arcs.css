.arcs { position: relative; height: var(--above-line); margin-bottom: 3px }

p {
  position: absolute;
  inset: auto 0 1.75rem;
  color: var(--faded);
  font: italic 1rem var(--font-heading);
  text-align: center;
}

.arc {
  --ease: 0.35s cubic-bezier(0.3, 1.15, 0.5, 1);
  position: absolute;
  bottom: 0;
  border: 2px solid;
  border-bottom: 0;
  border-radius: 50% 50% 0 0 / 100% 100% 0 0;
  color: var(--faded);
  transition: left var(--ease), width var(--ease), height var(--ease), color 0.35s, opacity 0.2s;
}

.agrees { color: var(--right) }
.clashes { color: var(--wrong); border-style: dashed }
.faint { opacity: 0.25 }
.current { border-width: 3px 3px 0 }

span {
  position: absolute;
  top: 0;
  left: 50%;
  z-index: 1;
  padding: 0 0.45rem;
  translate: -50% -55%;
  border: 1px solid;
  border-radius: 1rem;
  background: #211a16;
  font-size: 0.78rem;
  font-weight: 600;
  line-height: 1.15rem;
  white-space: nowrap;
}

.current span { z-index: 2 }

@media (width < 40rem) {
  span { padding-inline: 0.25rem; font-size: 0.68rem; line-height: 0.95rem }
}
