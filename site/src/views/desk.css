/* The height is fixed for every message, so that the keys never move under a finger. */
.desk {
  --disc: 2rem;
  display: flex;
  flex-direction: column;
  align-items: center;
  justify-content: center;
  gap: 0.5rem;
  width: clamp(min(100%, 30rem), 80%, 40rem);
  min-height: 10.25rem;
  margin-inline: auto;
  padding: 0.6rem 1.25rem;
  border-radius: 4px 4px 0 0;
  box-shadow: 0 0 24px #0009;
  text-align: center;
}

.partner { display: flex; align-items: center; gap: 0.4rem }

/* These also style the messages that other files put on the desk. */
.desk :global(h2) {
  display: flex;
  flex-wrap: wrap;
  align-items: center;
  justify-content: center;
  gap: 0.25rem 0.6rem;
  font-size: 1.55rem;
  line-height: 1.15;
}

.desk :global(h2 button) { font-family: var(--font-sans) }
.desk :global(p) { max-width: 34rem; color: var(--pencil); line-height: 1.35; text-wrap: balance }
.desk :global(strong) { color: var(--ink); font: 600 1.55rem var(--font-heading) }

.desk :global(.choices) { display: flex; flex-wrap: wrap; justify-content: center; gap: 5px }

@media (height < 48rem) {
  .desk { gap: 0.3rem; min-height: 9.25rem; padding-block: 0.25rem }
}

@media (width < 40rem) {
  .desk { --disc: 1.5rem; gap: 0.35rem; min-height: 11.5rem; padding: 0.4rem 0.5rem }
  .desk :global(:is(h2, strong)) { column-gap: 0.4rem; font-size: 1.15rem }
  .desk :global(p) { font-size: 0.82rem }
}
