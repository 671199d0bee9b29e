.name { height: auto; padding: .35rem .75rem; font: 700 1.6rem var(--font-heading) }

.adders { display: grid; grid-template-columns: 1fr 1fr; gap: .5rem }
.adders button { min-height: 2.6rem; text-transform: capitalize }

ul { margin: 0; padding: 0; list-style: none; outline: none }
ul:empty { display: none }
li { display: flex; align-items: center; gap: .6rem; padding: .35rem 0; border-top: 1px solid var(--border) }
li label { font-size: .85rem; color: var(--muted-foreground) }

.relative { flex: 1; min-width: 0 }
.link { font: 700 1.05rem var(--font-heading) }
button { max-width: 100%; white-space: normal; overflow-wrap: anywhere }
