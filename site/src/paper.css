.paper { fill: none; stroke-linecap: round; stroke-linejoin: round }
.shadow { stroke: #02140f; stroke-opacity: 0.16 }

.face {
  --side: #f7ecd4;
  stroke: color-mix(in oklab, var(--side) calc(70% + var(--light) * 30%), #2a1208);
  stroke-width: 2.6px;
}

.face.front { --side: var(--paper) }
.edge { stroke: #fffdf6; stroke-width: 2px }
.fine .face { stroke-width: 2px }
.fine .edge { stroke-width: 1px }
.notch { stroke: var(--notch); stroke-width: 3px; fill: #082019; filter: drop-shadow(0 0 1.5px #000) }

.pin-shadow { fill: #02140f; opacity: 0.22 }
.pin-head { fill: var(--pin); stroke: #fff; stroke-width: 1.5px }
.pin-shine { fill: #fff; opacity: 0.7 }
