.figures {
  display: grid;
  grid-template-columns: 1.25fr repeat(5, 1fr);
  gap: 1px;
  margin: 0;
  overflow: hidden;
  border: 1px solid var(--border);
  border-radius: 8px;
  background: var(--border);
}

/* Nothing wraps, so the plan below stays put while it's being dragged. */
.figures > div { min-width: 0; padding: 0.5rem 0.75rem; background: var(--paper); white-space: nowrap }
dt { font-size: 0.8rem; font-weight: 400; color: var(--muted-foreground) }
dd { margin: 0 }
.amount { font-size: 1.4rem; font-weight: 600; line-height: 1.2; font-variant-numeric: tabular-nums }
.figures > .faulty { background: var(--destructive-soft); color: var(--fault) }

.verdict { --tone: var(--success); display: grid; gap: 0.3rem; padding: 0.65rem 0.9rem; border-radius: 8px; background: var(--success-soft) }
.verdict.faulty { --tone: var(--fault); background: var(--destructive-soft) }
.verdict p { display: flex; gap: 0.5rem; margin: 0 }
.verdict strong { color: var(--tone) }
.verdict :global(svg) { flex: none; margin-top: 0.15em; color: var(--tone) }

@media (max-width: 1200px) {
  .figures { grid-template-columns: repeat(3, 1fr) }
}

@media (max-width: 560px) {
  .figures { grid-template-columns: repeat(2, 1fr) }
}
