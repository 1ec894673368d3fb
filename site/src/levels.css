.bar { display: flex; flex-wrap: wrap; align-items: center; gap: 0.3rem 1rem; margin-bottom: 0.8rem }
.levels { display: flex; flex: 1 1 26rem; gap: 0.4rem; min-width: 0 }

.level {
  display: flex;
  flex: 1 1 0;
  flex-wrap: wrap;
  align-content: center;
  justify-content: space-between;
  gap: 0 0.3rem;
  min-width: 0;
  padding: 0.3rem 0.7rem 0.35rem;
  border-bottom: 3px solid color-mix(in oklab, var(--paper) 35%, transparent);
  border-radius: 10px 10px 4px 4px;
  background: color-mix(in oklab, var(--card) 40%, transparent);
  line-height: 1.3;
}

.level:hover { background: var(--card) }
.level[aria-pressed="true"] { border-color: var(--paper); background: color-mix(in oklab, var(--paper) 20%, var(--card)) }
small { flex-basis: 100%; color: var(--muted-foreground); text-align: start }

.stars { color: var(--muted-foreground) }
.earned { color: light-dark(#c77700, var(--notch)) }

.tools { --gap: 0 }

dl { display: flex; gap: 1rem; margin: 0 }
dl div { display: flex; align-items: baseline; gap: 0.4rem }
dt { color: var(--muted-foreground) }
dd { margin: 0; font: 700 1.35rem/1 var(--font-heading) }

@media (max-width: 70rem) {
  .bar { justify-content: space-between; column-gap: 0.5rem }
  .levels { gap: 0.25rem }
  .level { flex-direction: column; align-items: center; padding-inline: 0; font-size: 0.78rem }
  small { display: none }
  dd { font-size: 1.1rem }
}

@media (forced-colors: active) {
  .level[aria-pressed="true"] { forced-color-adjust: none; border-color: Highlight; color: HighlightText; background: Highlight }
  small, .stars, .earned { color: inherit }
}
