.sketch .line.whole { stroke: var(--paper) }

.arm { fill: var(--muted-foreground); font-size: 13px; text-anchor: middle }
.notched { fill: var(--ink); font-weight: 700 }
