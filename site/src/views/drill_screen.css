.purpose { font-size: .75rem; font-weight: 700; letter-spacing: .06em; text-transform: uppercase; color: var(--primary-text) }

@media (width > 56rem) {
  .drill { grid-template-rows: auto auto 1fr }
  .stage { grid-area: 1 / 2 / span 3 }
}
