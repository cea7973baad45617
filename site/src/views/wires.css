.inside {
  position: relative;
  height: 5.25rem;
  background: radial-gradient(60% 120% at 50% 50%, #2b1c12, #0e0907);
  box-shadow: inset 0 6px 14px #000;
}

.wires { display: block; width: 100%; height: 100% }
path { fill: none; stroke-width: 2; vector-effect: non-scaling-stroke; transition: stroke-width 0.1s }
.pin { stroke: var(--brass); stroke-width: 12 }
.upper { stroke: #a07d3c }
.lower { stroke: var(--key) }
.live .lower { stroke-width: 5 }

.untangled path { transition: stroke-width 0.1s, stroke 1s, d 1s }
.untangled .upper { stroke: var(--key) }
.untangled .live .upper { stroke-width: 5 }
.untangled .knot { opacity: 0; scale: 2.5 0; transition: opacity 0.7s, scale 0.7s }

.knot { position: absolute; inset: 0; height: 100%; margin: auto }
ellipse { fill: none; stroke: color-mix(in srgb, var(--key) 70%, #6b4d22); stroke-width: 1.6 }
.shadow { fill: #1d130c; stroke: none }
.shaking { animation: shake 0.14s infinite alternate }

@keyframes shake {
  from { transform: rotate(-1.5deg) }
  to { transform: rotate(1.5deg) scale(1.03) }
}

@media (width < 40rem), (height < 48rem) {
  .inside { height: 2.75rem }
}
