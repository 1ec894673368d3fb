# Reviews

## 2027-01-09, of 5046f8d

One small bug, in "Fold your own". None was found in the puzzles, the score or the way back.

### What was tried

All of this was on the released site, in Chromium.

- 200 random links, 40 a level, were played against a separate model that folds piles of paper: 46
  right predictions, 114 wrong ones and 40 workings. The cards, the stopping fold, the notches, the
  streak and 56 "what you'd get if…" sentences all agreed.
- 27 odd links: huge seeds, other spellings of a seed, two `strip`s, and odd fragments.
- The same strip unfolded in two tabs at once, the browser's Back after a miss on a later page, and
  storage that's blocked, full or damaged.
- Double clicks on the notebook's buttons, keys under "How to play", N held down, N while a fold is
  opening, N, B and N, and the slider past its limit.
- Screens from 320 to 1,440 wide, and "Fold your own" with four to ten folds at 17 angles.

### Bugs

**1. In "Fold your own", the paper passes through itself at rest.**

- **Input:** Open "Fold your own". Press "Flat strip", and then "Fold left" four times. Move the
  angle's slider to 75°, and let go.
- **Right answer:** Paper that doesn't cross itself. The owner decided, in README.md, that "The paper
  may pass through itself in mid-swing, but never at rest."
- **What it did:** The strip stands still with two crossings, plain to see near the middle of the
  mat, and nothing says that paper couldn't lie that way.
- **How far it goes:** The eight folds that the tab opens with cross at every angle tried from 65° to
  89°, 230 times at 75°. "Always left" also crosses twice at 91°, 92° and 94°. No crossing was seen at
  90°, including in 25 presses of "Surprise me".

### For the owner to decide

README.md asks the first two already. The figures are from seeds 0 to 999 at Drake, Wyvern and
Dragon.

- **The shape can still be guessed without unfolding.** Taking whichever of A to C isn't one slip from
  D wins 56%, 55% and 57% of the time. That's more than the 40%, 38% and 50% of the trick that the
  ticket was about.
- **On some hard links, no card makes both mistakes.** That's 122, 118 and 113 of the 1,000, such as
  `drake-12`. The ticket names no exception, but SPEC.md rules out the card that it would make there.
- **A saved score that can't be read starts again from nothing, with no notice.** With the saved
  `progress` cut short, the page showed no stars and no streak. The old text is kept in the browser,
  but the page can't bring it back. No way was found for the page to damage it.

## 2027-01-09, second review, of 8e06bf0

One small bug, in high-contrast mode. None was found in the puzzles' pictures, the saved score or the
links. The code hasn't changed since the review above, so its bug and its questions still stand.

### What was tried

This looked where the review above didn't, again on the released site in Chromium. Touch and the
display settings were emulated.

- The mat's drawing was measured for every order of folds at every level, 76 strips, each worked out
  to the end. The paper never crossed itself in 792 resting poses, or left the mat in 2,940 places
  of the slider. The drawn notches were in the layers and segments that the page names, also in 244
  questions of a working. Each of 89 rings round an arm held the middle of that arm and of no other.
- 300 links with seeds from 1,000 to a million were compared with a build from before the ticket.
  Only the third wrong card changed, and only at the hard levels.
- The ticket's five sentences, and its N, B and N with a working and with only a shape.
- 16 wins in a row, from Hatchling to Dragon, with a second tab watching the streak. A reload in
  mid-unfolding, a save in the older format, and a save with 20,000 tried strips.
- Taps on all 32 segments of two Dragon cards, on upright and sideways phones, and quick repeated
  taps. Keys with Caps Lock or Ctrl, and with the focus on the slider or nowhere.
- Dark mode, high contrast, reduced motion, the site in a subfolder, Share with no clipboard, and
  "Fold your own" zoomed, flat at 180°, and pressed 40 times in mid-glide.

### Bugs

**1. In high-contrast mode, levels show three stars that haven't been earned.**

- **Input:** Turn on forced colors, which is what Windows' contrast themes do. In Chromium's
  DevTools, that's Rendering, and then `forced-colors: active`. Open `?strip=dragon-1` in a fresh
  browser.
- **Right answer:** No level shows an earned star. README.md says that "A right first try earns a
  star", and none has been made.
- **What it did:** Hatchling, Whelp, Drake and Wyvern each show three solid stars. A level with no
  stars, or one, looks just like a level with all three. Only the current level's stars can be told
  apart. The saved score is right, and so is what a screen reader is given.
- **In the same mode:** The current level's name can hardly be read, since it's white on pale pink,
  or black on dark red. The chosen card looks like the other three, and in a working Left and
  Right look alike whichever is chosen, though the large drawing does follow the choice.

### For the owner to decide

- **Should "Fold your own" zoom back out when the folds change?** Press "Zoom in" five times, and
  then "Flat strip" and "Fold left". The mat is empty under "1 fold makes 2 segments.", since the
  paper is out of view. Nothing is lost, and the zoom's buttons are still there.
