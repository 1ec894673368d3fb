.count rect { fill: var(--notch); stroke: var(--ink); stroke-width: 2px }
.count text { fill: #222; font-size: 18px; font-weight: 700; text-anchor: middle }
