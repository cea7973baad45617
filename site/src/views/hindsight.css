.totals { padding-block: 0.35rem; border-bottom: 1px solid #2e241b1f; color: var(--pencil); font-size: 0.82rem }
.totals b { color: var(--ink) }

.graded {
  display: flex;
  flex-wrap: wrap;
  align-items: center;
  justify-content: end;
  gap: 0.25rem;
  padding: 0 0.25rem 0.3rem;
  color: var(--pencil);
  font: italic 0.95rem var(--font-heading);
}

.grade { margin-right: auto }
.right { color: var(--right) }
.misheard { color: var(--wrong) }
button { gap: 0.2rem; height: 1.6rem; min-height: 0; padding: 0 0.4rem; font: 600 0.95rem var(--font-heading) }
