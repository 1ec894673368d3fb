/* The new arms are neither red nor green, which would look like a verdict. */
.sketch .line.whole { stroke: var(--pin) }

.arm { fill: var(--muted-foreground); font-size: 13px; text-anchor: middle }
.notched { fill: var(--ink); font-weight: 700 }
