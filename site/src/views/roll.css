.roll { display: flex; height: var(--above-line); margin-bottom: 3px; padding-block: 0.5rem 0.9rem }
.moment { position: relative; border-radius: 4px }
.now { background: #ffffff14 }
.to-come { visibility: hidden }

span { position: absolute; inset-inline: 6%; height: 9px; translate: 0 50%; border-radius: 5px }
.sounded { background: var(--key) }
.now .sounded { box-shadow: 0 0 12px 2px var(--key) }
.written { border: 1px solid var(--faded) }
