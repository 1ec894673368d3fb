.blade { fill: #e4ebf0; stroke: #66757f; stroke-width: 1.2px; stroke-linejoin: round }
.handle { fill: none; stroke: var(--notch); stroke-width: 8px }
.rivet { fill: #44515a }
