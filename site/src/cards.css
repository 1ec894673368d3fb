.cards { display: block; margin: 0; padding: 0; border: 0 }
.cards > div { display: flex; gap: 0.5rem; margin-top: 0.6rem }

label {
  position: relative;
  display: block;
  flex: 1 1 0;
  min-width: 0;
  padding: 0.8rem 0.2rem 0.1rem;
  border: 2px solid var(--border);
  border-radius: 12px;
  cursor: pointer;
  transition: border-color 0.15s, background 0.15s;
}

label:hover { border-color: var(--muted-foreground) }
label:has(:checked) { border-color: var(--primary-text); background: color-mix(in oklab, var(--primary) 12%, transparent) }
label:has(:focus-visible) { outline: 2px solid var(--primary-text); outline-offset: 2px }

/* The radio button covers its card, unseen. */
input { position: absolute; inset: 0; width: 100%; height: 100%; margin: 0; opacity: 0; cursor: inherit }

span { position: absolute; top: 0; left: 0.4rem; color: var(--muted-foreground); font-size: 0.8rem; font-weight: 700; pointer-events: none }
svg { display: block; width: 100%; height: clamp(4.5rem, 20vw, 6.2rem) }

path {
  fill: none;
  stroke: var(--ink);
  stroke-width: 2px;
  stroke-linecap: round;
  stroke-linejoin: round;
  vector-effect: non-scaling-stroke;
}

.pin { stroke: var(--pin); stroke-width: 9px }

@media (forced-colors: active) {
  label:has(:checked) { forced-color-adjust: none; --ink: HighlightText; --pin: HighlightText; border-color: Highlight; outline-color: CanvasText; background: Highlight }
  label:has(:checked) span { color: HighlightText }
}
