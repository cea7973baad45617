.alive, .fitting { display: flex; align-items: center; gap: 0.6rem; margin-block: 0.4rem 0.6rem; line-height: 1.2 }
p span { font: 1rem/1.15 var(--font-heading) }
p small { display: block; font: 0.76rem/1.3 var(--font-sans) }
strong { font: 600 2.1rem/1.1 var(--font-heading); letter-spacing: -0.02em }
.fitting strong { color: var(--pencil); font-style: italic; font-weight: 400 }
small { color: var(--pencil) }

ul, .no-rows { min-height: 5.25rem; margin: 0; padding: 0; list-style: none; align-content: center }
li { display: grid; grid-template-columns: minmax(0, 1fr) auto minmax(0, 1fr); align-items: center; gap: 5px; height: 1.75rem; margin: 0 }
.glass { align-self: stretch; border-left: 1px dashed var(--pencil) }

.strip { position: relative; display: flex; justify-self: start; gap: 1px; max-width: 100%; min-width: 0 }
.strip:first-child { justify-self: end }

.strip :global(.disc), .face-down {
  flex: 0 1 auto;
  width: 1.5rem;
  min-width: 0;
  height: auto;
  aspect-ratio: 1;
  border-radius: 50%;
}

.face-down { background: #2e241b1a; box-shadow: inset 0 0 0 1px #2e241b38 }
.ruled-out :global(.disc), .ruled-out .face-down { opacity: 0.4 }
.ruled-out::after { content: ""; position: absolute; inset: 50% 0 auto; border-top: 2px solid var(--wrong) }

.more { display: flex; align-items: center; justify-content: space-between; min-height: 1.75rem }
.more small { line-height: 1.15 }
