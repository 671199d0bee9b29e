.tag { --tone: var(--leaf); outline: none }
.tag[data-part^="subject"] { --tone: var(--subject) }
.tag[data-part^="other"] { --tone: var(--other) }
.tag[data-part="shared"] { --tone: var(--shared) }

.backing { fill: var(--tone); transition: fill 200ms }
.face { fill: var(--paper); transition: fill 200ms }
text { fill: var(--foreground); text-anchor: middle; user-select: none }
.name { font-family: var(--font-heading); font-weight: 700 }
.caption { font-size: 12px }

/* The two people in question are filled in, and those on their way up are outlined. */
.tag:is([data-part="subject"], [data-part="other"]) .face { fill: var(--tone) }
.tag:is([data-part="subject"], [data-part="other"]) text { fill: var(--on-tone) }
.tag[data-part="shared"] .face { fill: var(--shared-soft) }

.tag.unknown .backing { fill: var(--paper); stroke: var(--foreground); stroke-dasharray: 5 5 }

.tag[role="button"] { cursor: pointer }
.tag[role="button"]:hover .backing { stroke: var(--tone); stroke-width: 4 }
.tag:focus-visible .backing { stroke: var(--foreground); stroke-width: 5 }
