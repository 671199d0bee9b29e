.lines { display: flex; align-items: center; justify-content: center; gap: 1.5rem; padding: .5rem 1.25rem 1rem; min-height: 0 }
.lines :global(.ladder) { min-width: 0 }
.lines :global(.working) { flex: 0 0 18rem }

.name-tags { display: flex; flex-wrap: wrap; place-content: center; gap: 1.5rem 2.5rem; padding: 1rem }

.name-tags p {
  display: grid;
  width: 16rem;
  max-width: 100%;
  margin: 0;
  padding: .6rem 0 1.1rem;
  border-radius: 1rem;
  background: currentColor;
  box-shadow: 0 .5rem 1.25rem #0003;
  text-align: center;
  rotate: -4deg;
}

.name-tags .other { rotate: 3deg }
.name-tags :is(b, small) { color: var(--on-tone); line-height: 1.1 }
.name-tags b { font-size: 2rem; letter-spacing: .08em; text-transform: uppercase }

.name-tags span {
  margin-top: .5rem;
  padding: 1.1rem .5rem;
  background: var(--paper);
  color: var(--foreground);
  font: italic 700 2.5rem / 1.1 var(--font-heading);
  overflow-wrap: anywhere;
}

@media (max-width: 70rem) {
  .lines { flex-direction: column; justify-content: safe center; gap: .75rem; overflow: auto }
  .lines :global(.ladder) { flex: none; max-height: 26rem }
  .lines :global(.working) { flex: none }
}

@media (max-width: 56rem) {
  .name-tags { gap: 1rem }
  .name-tags p { width: 9rem }
  .name-tags :is(b, span) { font-size: 1.4rem }
}
