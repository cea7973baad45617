.notebook {
  grid-area: notebook;
  display: flex;
  flex-direction: column;
  padding: 1rem 1.1rem 1rem 1rem;
  border-left: 0.6rem solid #7c2a25;
  border-radius: 4px 10px 10px 4px;
  box-shadow: inset 10px 0 10px -10px #0007, 0 14px 30px #0009;
}

.title { display: flex; align-items: center; justify-content: space-between; height: 1.75rem }
h2 { font-size: 1.25rem; font-style: italic }
h3 { font-size: 1.05rem }

.heading {
  display: flex;
  align-items: baseline;
  justify-content: space-between;
  margin-top: 1rem;
  padding-bottom: 0.25rem;
  border-bottom: 1px solid var(--pencil);
}

.par, .none-yet, .guess, .unknown, .hint p { color: var(--pencil) }
.none-yet { font: italic 1rem/2.125rem var(--font-heading) }
li { margin: 0; box-shadow: inset 0 -1px #2e241b1f }

.pairs { display: flex; flex: 1; flex-direction: column }

/* A reversed column scrolls from its end, which keeps the newest pair in view. */
.growing { flex-direction: column-reverse }

ol {
  display: flex;
  flex: 1;
  flex-direction: column;
  margin: 0;
  padding: 0;
  list-style: none;
}

/* The rest of the page is ruled too. */
ol::after { content: ""; flex: 1; background: linear-gradient(to top, #2e241b1f 1px, #0000 0) top / 100% 2.125rem }

.entry {
  --disc: 1.4rem;
  display: flex;
  align-items: center;
  gap: 0.45rem;
  width: 100%;
  height: auto;
  min-height: 2.125rem;
  padding: 0 0.25rem;
  border-radius: 0;
  font: 0.95rem var(--font-heading);
  white-space: nowrap;
  cursor: pointer;
}

.entry:hover, .current { background: #e2b45c38 }
.pair { flex: 1; text-align: left }
.count { font-weight: 600 }
.guess { font-style: italic; font-weight: 400; line-height: 1.05; text-align: right; white-space: normal }
.verdict { display: flex }
.agrees { color: var(--right) }
.clashes { color: var(--wrong) }

.hint { display: flex; align-items: center; gap: 0.7rem; padding-top: 0.9rem; line-height: 1.25 }
.hint strong { color: var(--ink) }

/* Beside the piano, only the pairs scroll, so the count and Hint stay on the screen. */
@media screen and (width >= 62rem) {
  .notebook { max-height: max(100dvh - 5rem, 36rem) }
  .entry { outline-offset: -2px }

  /* Each edge has a shadow, which is covered when there's no more to scroll to. */
  .pairs {
    min-height: 0;
    overflow-y: auto;
    scrollbar-width: thin;
    background:
      linear-gradient(var(--paper) 50%, #0000) top / 100% 20px no-repeat local,
      linear-gradient(#0000, #f2e8d0 50%) bottom / 100% 20px no-repeat local,
      linear-gradient(#0004, #0000) top / 100% 10px no-repeat,
      linear-gradient(#0000, #0004) bottom / 100% 10px no-repeat;
  }
}
