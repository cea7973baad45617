.arcs { position: relative; height: var(--above-line); margin-bottom: 3px; container-type: size }

p {
  position: absolute;
  inset: auto 0 1.75rem;
  color: var(--faded);
  font: italic 1rem var(--font-heading);
  text-align: center;
}

.arc {
  --ease: 0.35s cubic-bezier(0.3, 1.15, 0.5, 1);
  position: absolute;
  bottom: 0;
  color: var(--faded);
  transition: left var(--ease), width var(--ease), height var(--ease), color 0.35s, opacity 0.2s;
}

/* A border on the arc itself would move its label. */
.arc::before {
  content: "";
  position: absolute;
  inset: 0;
  border: 2px solid;
  border-bottom: 0;
  border-radius: 50% 50% 0 0 / 100% 100% 0 0;
}

.agrees { color: var(--right) }
.clashes { color: var(--wrong) }
.clashes::before { border-style: dashed }
.faint { opacity: 0.25 }
.current::before { border-width: 3px 3px 0 }

/* rules/labels.stet counts on this size. In a wide font, a label loses its start and keeps its number. */
span {
  position: absolute;
  z-index: 1;
  display: flex;
  align-items: center;
  justify-content: flex-end;
  max-width: 18cqw;
  height: 19cqh;
  padding: 0 0.45rem;
  overflow: hidden;
  translate: -50% 50%;
  border: 1px solid;
  border-radius: 1rem;
  background: #211a16;
  font-size: 0.78rem;
  font-weight: 600;
  line-height: 1;
  white-space: nowrap;
  transition: left var(--ease), bottom var(--ease);
}

.current span { z-index: 2 }
.crowded:not(.current) span { display: none }

@media (width < 40rem) {
  span { height: 16cqh; padding-inline: 0.25rem; font-size: 0.68rem }
}
