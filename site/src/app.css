.room { max-width: 80rem; margin-inline: auto; padding: 0 1.5rem 1.5rem }

header {
  display: flex;
  flex-wrap: wrap;
  align-items: center;
  gap: 0.5rem 1.25rem;
  padding-block: 0.65rem;
}

h1 { margin-right: auto; font-size: 1.75rem; white-space: nowrap }
em { display: inline-block; color: var(--brass); rotate: -3deg }

.stage {
  margin: 0;
  padding: 0;
  display: grid;
  grid-template: "piano notebook" auto "line notebook" 1fr / minmax(0, 1fr) 21rem;
  gap: 1.1rem 1.5rem;
}

.piano {
  grid-area: piano;
  justify-self: center;
  width: min(100%, var(--case-width, 100%));
  padding: 0 1.1rem 0.8rem;
  border-radius: 14px 14px 8px 8px;
  background:
    repeating-linear-gradient(91deg, #0000 0 7px, #0000000d 8px 9px, #0000 10px 23px),
    linear-gradient(#0000, #0008) var(--case);
  box-shadow: inset 0 2px #ffffff30, inset 0 0 0 1px #ffffff12, 0 14px 30px #0009;
}

.triumphant { animation: glow 1.6s both }

@keyframes glow {
  30% { box-shadow: 0 0 0 2px var(--brass), 0 0 110px 14px #e2b45caa }
  to { box-shadow: 0 0 0 2px var(--brass), 0 0 50px #e2b45c55 }
}

.case-toy { --case: #b5352d; --case-width: 36rem }
.case-school { --case: #a8733a; --case-width: 41rem }
.case-parlor { --case: #6b3a20; --case-width: 46rem }
.case-tavern { --case: #2d5a48; --case-width: 51rem }
.case-chapel { --case: #55304a }
.case-grand { --case: #2b2b31 }

.lid { padding-top: 1rem; border-bottom: 7px solid color-mix(in srgb, var(--case) 88%, #fff) }

@media (width < 72rem) {
  header { gap: 0.35rem 0.5rem }
  header :global(.picker) { order: 1; width: 100% }
}

@media (width < 62rem) {
  .stage { grid-template: "piano" "line" "notebook" / minmax(0, 1fr); gap: 0.75rem }
}

@media (width < 40rem) {
  .room { padding-inline: 0.5rem }
  h1 { font-size: 1.3rem }
  label { align-items: center; flex: 0 0 6.75rem; gap: 0.4rem; font-size: 0.72rem; line-height: 1.1 }
  header { gap: 0.35rem 0.25rem }
  .piano { padding: 0 0.4rem 0.5rem }
  .lid { padding-top: 0.5rem }
}

@media (height < 48rem) {
  .lid { padding-top: 0.5rem }
  .stage { row-gap: 0.6rem }
}
