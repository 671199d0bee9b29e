.lookup { display: flex; align-items: center; gap: .4rem; white-space: nowrap }
.lookup :global(select) { flex: 1; min-width: 0; font-weight: 700 }
.description { font: 1.15rem / 1.3 var(--font-heading) }
.panel :global(.ladder) { max-height: 22rem }
.chips button { height: auto; max-width: 100%; padding-block: .4rem; white-space: normal }
