.cards { display: block; margin: 0; padding: 0; border: 0 }
.cards > div { display: flex; gap: 0.5rem; margin-top: 0.6rem }

.option {
  --chosen: color-mix(in oklab, var(--primary) 12%, transparent);
  display: block;
  min-width: 0;
  padding: 0.8rem 0.2rem 0.1rem;
  border-radius: 12px;
  transition: border-color 0.15s, background 0.15s;
}

span { position: absolute; top: 0; left: 0.4rem; color: var(--muted-foreground); font-size: 0.8rem; font-weight: 700; pointer-events: none }
svg { display: block; width: 100%; height: clamp(4.5rem, 20vw, 6.2rem) }

path {
  fill: none;
  stroke: var(--ink);
  stroke-width: 2px;
  stroke-linecap: round;
  stroke-linejoin: round;
  vector-effect: non-scaling-stroke;
}

.pin { stroke: var(--pin); stroke-width: 9px }

@media (forced-colors: active) {
  .option:has(:checked) { --ink: HighlightText; --pin: HighlightText }
  .option:has(:checked) span { color: HighlightText }
}
