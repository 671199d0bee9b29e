h2 { outline: none }
.question { font-size: 2rem }

.names { display: grid; grid-template-columns: repeat(3, minmax(0, 1fr)); gap: .5rem }

.names button {
  height: auto;
  min-height: 3.75rem;
  padding: .25rem;
  border: 2px solid var(--leaf);
  border-top-width: 9px;
  background: var(--paper);
  font: 700 1.15rem / 1.15 var(--font-heading);
  white-space: normal;
  overflow-wrap: anywhere;
}

.names button:hover { border-color: var(--primary) }
