.everyone { --background: var(--paper); margin: 0 var(--gutter) 1.5rem }
header :global(select) { width: auto; max-width: 100%; font: 700 1.25rem var(--font-heading) }
.link { font: 700 1.05rem var(--font-heading) }

@media print {
  .tools { display: none }
  .everyone { border: 0; padding: 0 }
}
