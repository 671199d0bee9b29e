.cheer { font-size: 2rem; color: var(--success) }
.answer { font: 1.25rem / 1.3 var(--font-heading) }
.also { font-size: .9rem; color: var(--muted-foreground) }

.finding {
  display: flex;
  gap: .6rem;
  padding: .6rem .8rem;
  border-radius: var(--radius);
  background: var(--destructive-soft);
  font-size: .925rem;
}

.finding :global(svg) { flex: none; width: 1.25rem; height: 1.4rem; color: var(--destructive) }
.finding.good { background: var(--success-soft) }
.finding.good :global(svg) { color: var(--success) }

@media (prefers-reduced-motion: no-preference) {
  .cheer, .finding { animation: arrive 250ms ease-out }
}

@keyframes arrive {
  from { opacity: 0; translate: 0 .4rem }
}
