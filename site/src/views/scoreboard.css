.scoreboard { gap: .75rem; font-size: .9rem }

dl { display: grid; grid-template-columns: repeat(3, 1fr); margin: 0; text-align: center }
dl div { display: flex; flex-direction: column-reverse }
dt { font-weight: 400; color: var(--muted-foreground) }
dd { margin: 0; font: 700 1.35rem / 1.2 var(--font-heading) }

ul { margin: 0; padding: 0; list-style: none; outline: none }
li { display: flex; align-items: center; gap: .5rem; padding: .4rem 0; border-top: 1px solid var(--border) }
.spot { flex: 1 }

.pips { display: flex; gap: 3px }
.pips i { width: .65rem; height: .65rem; border: 1.5px solid var(--input); border-radius: 50% }
.pips .won { border-color: var(--success); background: var(--success) }
