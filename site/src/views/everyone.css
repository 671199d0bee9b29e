.everyone { --background: var(--paper); margin: 0 var(--gutter) 1.5rem }
header :global(select) { width: auto; max-width: 100%; font: 700 1.25rem var(--font-heading) }
.link { font: 700 1.05rem var(--font-heading) }

/* It's as wide either way, so that pressing it moves nothing. */
.attendance { display: inline-flex; align-items: center; gap: .5rem; min-width: 7.5rem; font-weight: 400; white-space: nowrap }

@media screen {
  .on-paper { display: none }
}

@media print {
  .tools, .attendance input { display: none }
  .attendance { min-width: 0 }
  .everyone { border: 0; padding: 0 }
}
