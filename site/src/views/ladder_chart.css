.ladder { max-width: 100%; max-height: 100%; height: auto; place-self: center }
text { text-anchor: middle }

.crown { fill: var(--shared-soft) }
.rung { stroke: var(--twig); stroke-width: 2; stroke-dasharray: 4 5 }
.note { fill: var(--foreground); font: italic 19px var(--font-heading) }
.note.overhang { translate: 0 6px }

.step circle { fill: var(--subject) }
.step.others circle { fill: var(--other) }
.step text { fill: var(--on-tone); font-size: 14px; font-weight: 700 }
