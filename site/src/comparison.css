.to-come { opacity: 0.22 }
.to-come circle { fill: var(--notch); stroke: var(--ink); stroke-width: 2px }

.mark { fill: var(--tone); stroke: var(--card); stroke-width: 1.5px; stroke-linejoin: round }
.mark text { fill: var(--card); stroke: none; font-size: 15px; font-weight: 700; text-anchor: middle }
.suspect { --tone: var(--ink) }
.right { --tone: var(--success-ink) }
.wrong { --tone: var(--fault) }
.cross { stroke: var(--tone); stroke-width: 4px; stroke-linecap: round }
.missed { --tone: var(--card); stroke: var(--ink); stroke-width: 2.5px }
.missed text { fill: var(--ink) }

.legend { display: flex; justify-content: center; gap: 1.2rem; margin: 0; padding: 0 }
.legend li { display: flex; align-items: center; gap: 0.3rem; margin: 0 }
.legend svg { width: 1.5rem; height: 1.5rem }
