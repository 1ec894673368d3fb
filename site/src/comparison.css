.to-come { opacity: 0.22 }
.to-come circle { fill: var(--notch); stroke: var(--ink); stroke-width: 2px }

.count circle { fill: var(--notch); stroke: var(--ink); stroke-width: 2.5px }
.count text { fill: #222; font-size: 13px; font-weight: 700; text-anchor: middle }

.mark { fill: var(--tone); stroke: var(--card); stroke-width: 1.5px; stroke-linejoin: round }
.mark text { fill: var(--card); stroke: none; font-size: 15px; font-weight: 700; text-anchor: middle }
.suspect { --tone: var(--ink) }
