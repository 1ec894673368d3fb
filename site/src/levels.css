.bar { display: flex; flex-wrap: wrap; align-items: center; gap: 0.5rem 1.5rem; margin-bottom: 0.8rem }
.levels { display: flex; flex: 1 1 32rem; gap: 0.4rem; min-width: 0 }

button {
  display: flex;
  flex: 1 1 0;
  flex-wrap: wrap;
  align-content: center;
  justify-content: space-between;
  gap: 0 0.3rem;
  min-width: 0;
  padding: 0.3rem 0.7rem 0.35rem;
  border-bottom: 3px solid color-mix(in oklab, var(--paper) 35%, transparent);
  border-radius: 10px 10px 4px 4px;
  background: color-mix(in oklab, var(--card) 40%, transparent);
  line-height: 1.3;
}

button:hover { background: var(--card) }
button[aria-pressed="true"] { border-color: var(--paper); background: color-mix(in oklab, var(--paper) 20%, var(--card)) }
small { flex-basis: 100%; color: var(--muted-foreground); text-align: start }

.stars { color: color-mix(in oklab, var(--ink) 20%, transparent) }
.earned { color: light-dark(#c77700, var(--notch)) }

dl { display: flex; gap: 1.2rem; margin: 0 }
dl div { display: flex; align-items: baseline; gap: 0.4rem }
dt { color: var(--muted-foreground) }
dd { margin: 0; font: 700 1.35rem/1 var(--font-heading) }

@media (max-width: 44rem) {
  .bar { justify-content: center }
  .levels { gap: 0.25rem }
  button { flex-direction: column; align-items: center; padding-inline: 0; font-size: 0.78rem }
  small { display: none }
  dd { font-size: 1.1rem }
}
