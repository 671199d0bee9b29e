.everyone { --background: var(--paper); margin: 0 var(--gutter) 1.5rem }
header :global(select) { width: auto; max-width: 100%; font: 700 1.25rem var(--font-heading) }
.link { font: 700 1.05rem var(--font-heading) }

.attendance { display: inline-flex; align-items: center; gap: .5rem; font-weight: 400; white-space: nowrap }

@media screen {
  .on-paper { display: none }
}

@media (width < 62rem) {
  .everyone :global(td) { font-size: .875rem }
}

@media print {
  .tools, .attendance input { display: none }

  /* Six columns have to fit a sheet, without squeezing the names. */
  .everyone :global(td) { min-width: 5.5rem; font-size: .875rem }
  .everyone :global(td.wrap) { min-width: 7rem }
  .everyone { border: 0; padding: 0 }
}
