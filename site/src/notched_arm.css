.notched-arm { display: flex; flex-wrap: wrap; align-items: center; justify-content: center; gap: 0.3rem 0.6rem }
.bundle { flex: 1 1 9rem; min-width: 0 }
.bundle:has(span:nth-child(16)) { flex-basis: 16rem }
p { margin: 0 0 0.15rem; font-size: 0.78rem; line-height: 1.25 }

.layers { display: flex; gap: 1px }
.layers span { flex: 1 1 0; min-width: 0; border-radius: 3px; background: var(--border); font-size: 0.68rem; line-height: 1.3rem; text-align: center }
.layers .clipped, .notched { color: #222; background: var(--notch); outline: 2px solid var(--ink); outline-offset: -2px; font-weight: 700 }

/* These are too thin for their numbers, so they're set out in fours, to be counted. */
.many span { font-size: 0 }
.many span:nth-child(4n):not(:last-child) { margin-inline-end: 3px }

.tallies { display: flex; align-items: center; gap: 0.2rem }
.tallies button { width: 2.4rem; height: 2.4rem }
.tally { display: grid; justify-items: center; min-width: 3.1rem; font-size: 0.72rem; line-height: 1.25; white-space: nowrap }
.tally b { width: 1.5rem; border-radius: 50%; font-size: 0.9rem; line-height: 1.5rem; text-align: center }

@media (forced-colors: active) {
  .layers span { outline: 1px solid CanvasText; outline-offset: -1px }
  .layers .clipped { forced-color-adjust: none; color: HighlightText; background: Highlight }
}
