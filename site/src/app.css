.room { max-width: 80rem; margin-inline: auto; padding: 0 1.5rem 1.5rem }

header {
  display: flex;
  flex-wrap: wrap;
  align-items: center;
  gap: 0.5rem 1.25rem;
  padding-block: 0.65rem;
}

h1 { margin-right: auto; font-size: 1.75rem; white-space: nowrap }
em { display: inline-block; color: var(--brass); rotate: -3deg }

.stage {
  margin: 0;
  padding: 0;
  display: grid;
  grid-template: "piano notebook" auto "line notebook" 1fr / minmax(0, 1fr) 21rem;
  gap: 1.1rem 1.5rem;
}

.piano {
  grid-area: piano;
  justify-self: center;
  width: min(100%, var(--case-width, 100%));
  padding: 0 1.1rem 0.8rem;
  border-radius: 14px 14px 8px 8px;
  background:
    repeating-linear-gradient(91deg, #0000 0 7px, #0000000d 8px 9px, #0000 10px 23px),
    linear-gradient(#0000, #0008) var(--case);
  box-shadow: inset 0 2px #ffffff30, inset 0 0 0 1px #ffffff12, 0 14px 30px #0009;
}

.case-toy { --case: #b5352d; --case-width: 36rem }
.case-school { --case: #a8733a; --case-width: 41rem }
.case-parlor { --case: #6b3a20; --case-width: 46rem }
.case-tavern { --case: #2d5a48; --case-width: 51rem }
.case-chapel { --case: #55304a }
.case-grand { --case: #2b2b31 }

.lid { padding-top: 1rem; border-bottom: 7px solid color-mix(in srgb, var(--case) 88%, #fff) }
