.choices { display: flex; align-items: baseline; gap: .5rem }
.choices > span { flex: none; min-width: 3.6rem; font-size: .8rem; font-weight: 600; color: var(--muted-foreground) }
.choices > span + .chips button { min-height: 1.9rem; padding: 0 .6rem; font-size: .875rem }

.draft {
  padding: .6rem .9rem;
  border-radius: var(--radius);
  background: var(--band);
  font: 1.15rem / 1.3 var(--font-heading);
}
