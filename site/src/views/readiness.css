.readiness { gap: .6rem; font-size: .9rem }
.tally, .ready { font: 700 1.2rem / 1.3 var(--font-heading) }
.ready { color: var(--success) }
progress { width: 100% }
