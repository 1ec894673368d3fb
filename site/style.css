@import "stet/look";

@palette { color: #1d6a57; gray: warm }

:root {
  --font-heading: "Iowan Old Style", "Palatino Linotype", Palatino, Charter, Georgia, serif;
  --radius: 10px;

  --desk: light-dark(#f3ecdf, #151311);
  --ink: light-dark(#2c3542, #e9e3d6);
  --fault: light-dark(#c0264e, #ff8fa8);
  --success-ink: light-dark(#14774a, #62d39b);
  --card: light-dark(#fffefb, #262320);
  --border: light-dark(#e2dcd0, #433e38);
  --mat: #16483d;
  --paper: #ff6f52;
  --notch: #ffd52e;
  --pin: #2f8cff;
}

/* Each level has its own paper. */
.level-hatchling { --paper: #ff7a52 }
.level-whelp { --paper: #ff6fa5 }
.level-drake { --paper: #3ec5e0 }
.level-wyvern { --paper: #a98bff }
.level-dragon { --paper: #f5414b }

html, body { background: var(--desk) }

.page { max-width: 76rem; margin-inline: auto; padding: 1rem clamp(0.75rem, 3vw, 2rem) }

.masthead { display: flex; flex-wrap: wrap; align-items: center; gap: 0.5rem 1rem; margin-bottom: 0.9rem }
.masthead hgroup { margin-inline-end: auto }
.masthead h1 { font-size: clamp(1.5rem, 4vw, 2rem); font-weight: 700; line-height: 1.15 }
.masthead em { color: var(--primary-text); font-weight: 500 }

/* The mat is on the left and the notebook on the right, or below it on a narrow screen. */
.desk { display: grid; grid-template-columns: minmax(0, 1fr); gap: 1rem }

/* The offer to go back takes its room from the mat, so the cards beside it stay put. It comes into
   view whenever the mat does. */
.mat-side { display: flex; flex-direction: column; gap: 0.5rem }
.mat-side .board { flex: 1 }
.go-back + .board { scroll-margin-top: 4rem }

.board {
  --fault: #ffb3c6;
  --line: #ffffff10;
  display: flex;
  flex-direction: column;
  overflow: hidden;
  scroll-margin: 0.6rem;
  border-radius: 18px;
  color: #eef7f1;
  background:
    radial-gradient(closest-side, #ffffff14, transparent),
    linear-gradient(var(--line) 1px, transparent 0) center / 32px 32px,
    linear-gradient(90deg, var(--line) 1px, transparent 0) center / 32px 32px,
    var(--mat);
  box-shadow: 0 10px 24px -12px #0008;
}

.caption { box-sizing: content-box; min-height: 2lh; margin: 0; padding: 0.9rem 1rem 0; font: 1.15rem/1.25 var(--font-heading); text-align: center }
.mat { width: 100%; max-height: max(14rem, 100dvh - var(--other-height, 12rem)) }

/* On a phone, a fold's result has to fit on the screen below the mat. */
.working { --other-height: 34rem }

.notebook {
  display: flex;
  flex-direction: column;
  gap: 0.7rem;
  padding: 1rem clamp(0.7rem, 2vw, 1.2rem);
  border: 1px solid var(--border);
  border-radius: 18px;
  outline: none;
  scroll-margin: 0.6rem;
  background: var(--card);
  box-shadow: 0 10px 24px -16px #0006;
}

.notebook > footer { display: flex; align-items: center; justify-content: space-between; gap: 1rem }
.notebook > footer p, .pad p { margin: 0 }

.task {
  display: flex;
  align-items: center;
  gap: 0.5rem;
  margin: 0;
  padding: 0;
  font: 600 1.15rem/1.25 var(--font-heading);
}

.task b {
  display: grid;
  flex: none;
  place-items: center;
  width: 1.5rem;
  height: 1.5rem;
  border-radius: 50%;
  color: var(--card);
  background: var(--ink);
  font: 700 0.85rem var(--font-sans);
}

/* A card or a turn to choose. It's a label that its radio button covers, unseen, and it's filled
   with --chosen while that's checked. */
.option { position: relative; flex: 1 1 0; border: 2px solid var(--border); cursor: pointer }
.option input { position: absolute; inset: 0; width: 100%; height: 100%; margin: 0; opacity: 0; cursor: inherit }
.option:hover { border-color: var(--muted-foreground) }
.option:has(:checked) { border-color: var(--primary-text); background: var(--chosen) }
.option:has(:focus-visible) { outline: 2px solid var(--primary-text); outline-offset: 2px }

@media (forced-colors: active) {
  .option:has(:checked) { forced-color-adjust: none; border-color: Highlight; outline-color: CanvasText; background: Highlight }
}

.verdict {
  --tone: var(--muted-foreground);
  display: grid;
  gap: 0.6rem;
  align-content: space-between;
  min-height: 9.2rem;
  padding: 0.8rem 1rem;
  border-radius: 12px;
  background: color-mix(in oklab, var(--tone) 11%, transparent);
}

.solved { --tone: var(--success-ink) }
.stopped { --tone: var(--fault) }

.verdict h2 { display: flex; align-items: center; gap: 0.45rem; color: var(--tone); font: 700 1.35rem/1.2 var(--font-heading) }
.verdict p { margin: 0.25rem 0 0 }

/* A sketch fills whatever room the pad has, and never makes it grow. */
.pad {
  position: relative;
  display: grid;
  flex: 1;
  place-items: center;
  min-height: 23rem;
  padding: 2rem;
  border-radius: 12px;
  background: radial-gradient(var(--border) 1px, transparent 1.4px) center / 16px 16px, color-mix(in oklab, var(--desk) 40%, transparent);
  text-align: center;
}

.pad.compact { min-height: 19rem }

.sketch { position: absolute; inset: 0; width: 100%; height: 100%; overflow: visible }
.sketch .line { fill: none; stroke: var(--ink); stroke-width: 4px; stroke-linecap: round; stroke-linejoin: round }

.ring { fill: var(--fault); fill-opacity: 0.12; stroke: var(--fault); stroke-width: 3px; stroke-dasharray: 7 5; animation: appear 0.4s }

@keyframes appear {
  from { opacity: 0 }
}

/* Forced colors take away the mat's green, so a ring there has to show on the page's own color. */
@media (forced-colors: active) {
  .board { --fault: inherit }
}

/* Side by side, the mat and the notebook fill the window. */
@media (min-width: 56rem) {
  .desk { grid-template-columns: minmax(0, 1.2fr) minmax(0, 1fr); min-height: min(100dvh - 10.7rem, 48rem) }
  .caption { min-height: 1lh }
  .mat { flex: 1 1 0; min-height: 0; max-height: none }
  .pad { min-height: 16rem }
  .pad.compact { min-height: 13rem }
}
