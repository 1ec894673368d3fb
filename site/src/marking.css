.segment { cursor: pointer; outline: none; -webkit-tap-highlight-color: transparent }
.target { fill: transparent }

.spot { fill: var(--card); stroke: var(--ink); stroke-width: 5px; scale: 0.45; transition: scale 0.15s }
.segment:focus-visible .target { stroke: var(--primary-text); stroke-width: 2px; scale: 0.75 }
.segment[aria-checked="true"] .spot { fill: var(--notch); stroke-width: 2px; scale: 1.25 }
text { fill: #222; font-size: 15px; font-weight: 700; text-anchor: middle; user-select: none }

@media (hover: hover) {
  .segment[aria-checked="false"]:hover .spot { stroke-width: 3px; scale: 0.8 }
}
