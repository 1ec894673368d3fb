h2 { outline: none }
h3.task { font-size: 1rem }
p { margin: 0.2rem 0 0; font-size: 0.78rem }

.turns { display: flex; flex-wrap: wrap; align-items: center; gap: 0.4rem 0.6rem }
.turns > div { display: flex; flex: 1 1 auto; gap: 0.4rem }

label {
  position: relative;
  display: flex;
  flex: 1 1 0;
  align-items: center;
  justify-content: center;
  gap: 0.3rem;
  height: 2.4rem;
  padding: 0 0.4rem;
  border: 2px solid var(--border);
  border-radius: var(--radius);
  text-transform: capitalize;
  cursor: pointer;
}

label:hover { border-color: var(--muted-foreground) }
label:has(:checked) { border-color: var(--primary-text); color: var(--card); background: var(--primary-text) }
label:has(:focus-visible) { outline: 2px solid var(--primary-text); outline-offset: 2px }

/* The radio button covers its label, unseen. */
input { position: absolute; inset: 0; width: 100%; height: 100%; margin: 0; opacity: 0; cursor: inherit }

@media (forced-colors: active) {
  label:has(:checked) { forced-color-adjust: none; border-color: Highlight; outline-color: CanvasText; color: HighlightText; background: Highlight }
}
