h2 { outline: none }
h3.task { font-size: 1rem }
p { margin: 0.2rem 0 0; font-size: 0.78rem }

.turns { display: flex; flex-wrap: wrap; align-items: center; gap: 0.4rem 0.6rem }
.turns > div { display: flex; flex: 1 1 auto; gap: 0.4rem }

.option {
  --chosen: var(--primary-text);
  display: flex;
  align-items: center;
  justify-content: center;
  gap: 0.3rem;
  height: 2.4rem;
  padding: 0 0.4rem;
  border-radius: var(--radius);
  text-transform: capitalize;
}

.option:has(:checked) { color: var(--card) }

@media (forced-colors: active) {
  .option:has(:checked) { color: HighlightText }
}
