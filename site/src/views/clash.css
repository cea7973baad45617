.clash { font-size: 0.82rem; line-height: 1.35 }
b { color: var(--wrong) }
.boxed { padding: 0.45rem 0.6rem; border-left: 3px solid var(--wrong); background: #e2b45c38 }

.mark {
  display: inline-grid;
  flex: none;
  place-items: center;
  width: 1.25rem;
  height: 1.25rem;
  border-radius: 5px;
  color: var(--ivory);
  background: var(--ink);
  font-size: 0.8rem;
  vertical-align: middle;
}
