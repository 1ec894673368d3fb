.timeline {
  display: grid;
  grid-template-columns: auto minmax(0, 1fr);
  gap: 0.2rem 0.6rem;
  padding: 0.7rem 0.8rem 0.5rem;
  background: #0003;
}

.steps { display: flex; gap: 3px }

button {
  display: grid;
  place-items: center;
  align-content: center;
  gap: 1px;
  min-width: 0;
  height: 2.8rem;
  padding: 0;
  border-radius: 8px;
  color: inherit;
  background: #ffffff1c;
  line-height: 1.15;
}

button:hover:enabled { background: #ffffff38 }
button:disabled { opacity: 0.45 }
button:focus-visible, input:focus-visible { outline: 2px solid var(--notch); outline-offset: 1px }

.replay { width: 2.8rem; border-radius: 1.4rem }
.step { flex: 1 1 0; font-size: 0.9rem }
.step span { display: flex; align-items: center; gap: 2px; height: 1.2rem; font-weight: 600 }
.step small { color: inherit; font-size: 0.72rem }
button.step[aria-current="step"] { color: #10332b; background: #f7ecd4; opacity: 1 }

input { grid-column: 2; align-self: center; width: 100%; margin: 0; background: none }
input::-webkit-slider-runnable-track { background: linear-gradient(#fff6 0 0) center / 100% 3px no-repeat }
input::-moz-range-track { background: linear-gradient(#fff6 0 0) center / 100% 3px no-repeat }
input::-webkit-slider-thumb { border-image: none; background: var(--paper); box-shadow: none }
input::-moz-range-thumb { background: var(--paper) }

@media (max-width: 30rem) {
  .timeline { gap: 0.4rem 0.6rem; padding-inline: 0.4rem }
  .steps { grid-area: 1 / 1 / auto / -1 }
  .replay { width: 2.4rem; height: 2rem }
  .step { font-size: 0.72rem }
  .step small { font-size: 0.6rem }
}

/* With an inherited color, a step that has been disabled goes on looking so in Chromium. */
@media (forced-colors: active) {
  button { color: ButtonText }
  button:disabled { color: GrayText }
  button.step[aria-current="step"] { forced-color-adjust: none; outline-color: CanvasText; color: HighlightText; background: Highlight }
}
