# Reviews

## 2027-01-09, of 5046f8d

One small bug, in "Fold your own". None was found in the puzzles, the score or the way back.

### What was tried

All of this was on the released site, in Chromium.

- 200 random links, 40 a level, were played against a separate model that folds piles of paper: 46
  right predictions, 114 wrong ones and 40 workings. The cards, the stopping fold, the notches, the
  streak and 56 "what you'd get if…" sentences all agreed.
- 27 odd links: huge seeds, other spellings of a seed, two `strip`s, and odd fragments.
- The same strip unfolded in two tabs at once, the browser's Back after a miss on a later page, and
  storage that's blocked, full or damaged.
- Double clicks on the notebook's buttons, keys under "How to play", N held down, N while a fold is
  opening, N, B and N, and the slider past its limit.
- Screens from 320 to 1,440 wide, and "Fold your own" with four to ten folds at 17 angles.

### Bugs

**1. In "Fold your own", the paper passes through itself at rest.**

- **Input:** Open "Fold your own". Press "Flat strip", and then "Fold left" four times. Move the
  angle's slider to 75°, and let go.
- **Right answer:** Paper that doesn't cross itself. The owner decided, in README.md, that "The paper
  may pass through itself in mid-swing, but never at rest."
- **What it did:** The strip stands still with two crossings, plain to see near the middle of the
  mat, and nothing says that paper couldn't lie that way.
- **How far it goes:** The eight folds that the tab opens with cross at every angle tried from 65° to
  89°, 230 times at 75°. "Always left" also crosses twice at 91°, 92° and 94°. No crossing was seen at
  90°, including in 25 presses of "Surprise me".

### For the owner to decide

README.md asks the first two already. The figures are from seeds 0 to 999 at Drake, Wyvern and
Dragon.

- **The shape can still be guessed without unfolding.** Taking whichever of A to C isn't one slip from
  D wins 56%, 55% and 57% of the time. That's more than the 40%, 38% and 50% of the trick that the
  ticket was about.
- **On some hard links, no card makes both mistakes.** That's 122, 118 and 113 of the 1,000, such as
  `drake-12`. The ticket names no exception, but SPEC.md rules out the card that it would make there.
- **A saved score that can't be read starts again from nothing, with no notice.** With the saved
  `progress` cut short, the page showed no stars and no streak. The old text is kept in the browser,
  but the page can't bring it back. No way was found for the page to damage it.
