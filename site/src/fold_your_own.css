.fold-your-own { --paper: #ff7a52 }
.window { height: min(85vw, 70dvh) }
svg { display: block; width: 100% }

/* An unseen copy keeps this sentence's room, so that nothing moves as it comes and goes. */
.impossible { display: grid; margin: 0; padding: 0.3rem 1rem 0.6rem; color: var(--fault); font-weight: 600; text-align: center }
.impossible::before { content: attr(data-room-for); grid-area: 1 / 1; visibility: hidden }
.impossible span { grid-area: 1 / 1 }

.notebook { gap: 1.5rem }
.stack { --gap: 0.7rem }
.stack p { margin: 0 }
.aside { margin: auto 0 0; padding: 0.8rem 1rem; border-radius: 12px; background: color-mix(in oklab, var(--desk) 60%, transparent); font: italic 1.02rem/1.4 var(--font-heading) }
input { flex: 1 }

.folds { display: grid; grid-template-columns: repeat(5, 1fr); gap: 0.4rem }
.folds > * { height: 3.2rem; padding: 0; border-radius: var(--radius) }
.fold { flex-direction: column; gap: 0; background: color-mix(in oklab, var(--paper) 22%, var(--card)) }
.fold:hover { background: color-mix(in oklab, var(--paper) 40%, var(--card)) }
.fold span { display: flex; align-items: center; gap: 3px; font-weight: 600 }
.unused { border: 1.5px dashed var(--border) }

@media (min-width: 56rem) {
  .fold-your-own { grid-template-columns: minmax(0, 1fr) 27rem; min-height: min(100dvh - 6.8rem, 52rem) }
  .window { flex: 1 1 0; height: auto; min-height: 0 }
}
