# Unfold It in Your Head

This is a puzzle game for practicing how to picture things in your head. You watch a paper strip
being folded in half a few times and snipped. Then you predict the zigzag that it will make when
every crease is opened to a right angle, and where the notches will land.

## Run it and play a strip

The game is a web page written in Stet, whose pages are experimental. It needs Node 22.15 or later,
and has only been tried in Chromium. Run this in the project's folder:

    stet run

1. **Open** <http://127.0.0.1:8080/?strip=hatchling-1>. The green *mat* shows the real strip, and
   the *notebook* beside it is where you answer.
2. **Watch** the strip fold to the right twice, into a packet of four *layers*. The mat then says
   "The scissors clip 1 of the 4 layers, on the left." You can replay any step, or move the paper
   with the slider.
3. **Predict** by choosing card B, which turns right, right and left from the blue pin. The notebook
   draws that shape with a spot on each *segment*, or straight piece, and says "Mark 1 segment."
   The clipped layer is the one that's pinned, so press the spot next to the pin.
4. **Press "Unfold it".** The folds open one at a time, and the verdict is:

   > **You saw it coming**
   >
   > 4 segments and 1 notch, all just where you said.

That earns a star and starts a streak, since it was your first try. With card A, the verdict would
have been "Stopped as fold 2 opened", and you could have tried again or seen the answer.

Each pause in an unfolding is a *stage*, at which the strip is a zigzag of *arms*. An arm is a
straight bundle of layers that are still folded together. If you're stuck, "Work it out" begins a
*working*, which asks about one fold at a time, opens it and explains it.

There are five levels, from Hatchling with two folds to Dragon with five. Share copies a link to the
strip that you're playing. The "Fold your own" tab shows what any order of up to ten folds opens to.
"How to play" has some hints, and lists the keys.

## What's proved, and what's only tested

Stet's compiler proves these things about the game's rules, for every puzzle and every order of
moves. **How the page uses those rules is only tested.** That includes what each button and key
does, all that's drawn or said, and that the score is saved and shared by tabs.

- **The paper adds up.** Every fold doubles the segments, up to ten folds. A snip clips some layers
  but not all, and each of those makes one notch, on a segment of its own. Which way each crease
  turns, which segment lies in which layer, and which layers each level clips are only tested.
- **The cards are fair.** There are two or four, exactly one is right, and no two have the same
  turns, read from either end. Each wrong card is the real folds with just its mistakes made, as the
  rules below say. It's only tested that no card's picture can be rotated onto another's, that deals
  vary, and that a link goes on dealing the same strip.
- **The verdict is fair.** A prediction passes just when it has the right shape and its marks are on
  the notches, and it can't change while it's being judged. No segment is marked twice. A new mark
  removes at most one other, and only when all are down. That it's the oldest is only tested.
- **Unfolding stops at the first contradiction.** It starts from the closed packet, each stage is
  what folding the opened strip back up would give, and the verdict waits for the stop. The corner
  or arm that's blamed is out by then, and really differs. The rules that pick that arm's marks,
  and that call marks right, wrong or missed, pick just those. Where the rings go, and that the
  page shows those marks when it should, are only tested.
- **Nothing is given away early.** Outside a working, no fold opens until your prediction is whole,
  and no mark is picked out before the verdict. Only "Show the answer" opens the strip past a
  contradiction, and there's no trying again after it. While you predict, the notebook can't look up
  the real strip, and what it's given to draw is the same whatever the answer is. It's only tested
  that no hint shows some other way, as by the score, a color or the confetti.
- **Only a right first try scores.** It adds one to the streak and a star up to three, and a first
  miss ends the streak. A strip that counts as tried stays so, can't change the score, and isn't
  dealt at random. Stars and the best streak never go down. It's only tested that a strip you've
  never played doesn't count as tried, and when the next level is offered.
- **A strip that's left can be had back.** The offer is for the unfinished strip that was left last,
  unless the one on offer outranks it. It's kept just as it was left, and going back ends the offer.
  Neither dealing nor going back can record a win or a miss.
- **A working never scores.** The page gives up a first try before a working begins, which changes
  nothing else in the score. Going back to predicting keeps your prediction, and doesn't restore the
  first try. It's only tested that the try is given up for the right strip.
- **A working is true to the strip.** Each question has the real open folds and each clipped layer
  in its real arm, and is the same however the closed folds went. No fold opens until you've
  answered and asked. Your answer is then fixed, and once the fold is open it's judged as the rules
  below say, and counted if it's right. The layers on the fold's side do swing out in reverse order.
  It's only tested which of an arm's layers are shown as clipped, and that the notebook keeps its
  secret while a fold swings open.

Dealing a puzzle, marking a segment, judging a prediction and moving the clock on are also proved
not to panic, if the stack has room for ten folds. Other moves could panic without breaking a proof.
Nothing is proved about "Fold your own", or about whether paper crosses itself.

## The rules

SPEC.md is the owner's brief, and these are the rest of the rules. A † marks the owner's decisions.

### The paper

- The strip stands on its edge with one end pinned, so a left fold swings to the left of the screen.
  Layers are drawn apart so that they can be counted.
- The last fold opens first. Segments and arms are numbered from the pin, and layers from the left,
  walking from the pin.
- Wyvern and Dragon clip a run of inner layers, and the other levels clip from one side.
- The paper may pass through itself in mid-swing, but never at rest, except in "Fold your own".†
- A fold that's opening can't be interrupted, except by leaving the strip.

### The cards

- A wrong card is what the strip would open to after a mistake. The mistakes are reversing one fold,
  swapping two neighbors, making the folds in the opposite order, and reversing them all.
- No card is another one *turned around*, which means rotated on the table, even if that puts the
  pin at the other end.† Reversing the first fold does just that, so it's always discarded. A mirror
  image is a different shape, and a fair wrong choice.†
- Two folds can only make two shapes, so Hatchling has two cards† and the other levels have four.
- Each wrong card makes one mistake, except the third of them, by letter, at Drake, Wyvern and
  Dragon. That makes the first wrong card's mistake and then the second's, on the folds that the
  first one left. If that would repeat a card, even turned around, it has one mistake of its own.†
- The card with both mistakes looks like any other, and is judged like one. The cards keep their
  letters, though that one is always D unless D is right.† Telling which are one slip from D takes
  the skill that the game teaches, and keeping links matters more.
- "Shape D is what you'd get if…" says just how the shape is made, with its mistakes in their order.
  A reversed fold is named by the way that it goes once reversed.

### Predicting and unfolding

- A prediction is a shape, and a mark on one segment for each clipped layer. Once all the marks are
  down, a new one removes the oldest.
- Each mark shows its segment's number. An arm's count of notches reads "×3", in an unfolding or a
  working, so that it never looks like a mark.
- When the focus is on a card, a letter key takes it to the card that it chooses. Anywhere else, the
  focus stays put.
- Until "Unfold it" is pressed, nothing in the notebook singles out the right shape or the real
  notches. The score, the colors and the confetti wait for the verdict.
- The strip stops at the first stage that contradicts the prediction, and the place is circled. A
  stage does so if a turn differs, or if an arm has a different number of notches than the marks
  would put there when they're folded back up.†
- When an arm is blamed before the last stage, the marks that fold into it are named and picked out,
  all alike.
- After a stop, you can try again or press "Show the answer", which ends the trying. Once that has
  opened the strip, the drawing shows right marks, wrong marks and missed notches, each with its
  number and its own outline. The verdict lists them too. Marks on a wrong shape are graded by
  their segments' numbers.

### Working it out

- "Work it out" is offered while a strip waits for a prediction, and beside "Try again". It has no
  shortcut.
- A working begins afresh, from the closed packet. "Back to predicting" closes the packet, and
  brings back the shape and marks. In between, the keys A to D and U do nothing.
- Each question starts from the real strip, and shows its arms and their clipped layers.
- An answer is a turn for the new corner, and a share of each arm's notches between that arm, a of
  m, and arm 2m + 1 − a. So it always has one notch for each clipped layer. At first there's no
  turn, and all the notches stay.
- No fold opens, and nothing singles out its answer, until "Open it" is pressed with a turn chosen.
  The slider and Replay reach only what has been opened, but the mat's step buttons may show which
  way each fold went.†
- "Right" or "Not quite" comes once the fold has opened, with an explanation. An answer is right
  just when its turn and every count are. A miss circles the corner if that's wrong, or else the
  first arm whose count differs.
- The last opening says how many were right, names the shape and the notched segments, and offers
  only "Next strip".

### The score

- A strip is known by the name in its link, and has one first try in each browser. The same folds
  under a new name can score.† A random deal passes over the strips that have been tried.
- A right first try earns a star at its level, up to three. The streak counts right first tries
  since the last first try that missed, at any level, and a skip doesn't end it.† No result lowers
  the stars or the best streak.
- "Work it out" uses up the strip's first try at once, in every tab, and never changes the stars,
  the streak or the best. While the strip could still score, the page says that it gives up the star.
- The score is saved in the browser, with the names of the tried strips, and is shared by its tabs.
  A reload may drop a half-made prediction, the offer to go back and "Fold your own".† It drops a
  working too, though not its cost.
- If the page opens with a saved score that it can't read, the score starts again from nothing, and
  isn't repaired. A notice says so, on either tab, until it's dismissed or the page is reloaded. It
  shows each time that the page opens until a new score is saved, by a first try, a working or a
  move to a level above Hatchling. A first visit, or an older score that can be read, gets no notice.

### Leaving a strip

- When the N key, "New strip" or a level's button replaces an unfinished strip, the page offers
  "Back to the last strip". A strip is unfinished while it waits for a prediction, even after "Try
  again", or is partway through a working.
- Going back brings back the strip, its level, the chosen shape and the marks in their order. A
  working comes back at the same opening, with the answers so far.
- The offer is for the strip that was left last, unless the one on offer already outranks it. Marks
  or a working outrank a shape alone, which outranks nothing chosen.
- The offer ends when it's used, or when a segment is marked or "Work it out" is pressed on a newer
  strip.
- Leaving and coming back never changes the score, or gives a strip another first try. The strip
  that's replaced by going back isn't counted as tried.

### Links

- A link goes on dealing the same strip, with the same folds, snip, right letter and first two wrong
  cards.
- If the address has a `strip` that names none, a random strip is dealt and `strip` is taken out of
  the address. A notice says so, on either tab, until it's dismissed or another strip is dealt.

### Fold your own

- It may be used in mid-puzzle, at no cost.†
- Creases open to any angle from 60° to 180°. Just when the resting strip crosses itself, a line
  under it says "Real paper couldn't lie like this: it would pass through itself."† A screen reader
  gets that too. Its room is always kept, so it covers nothing and moves nothing.
- That goes by the line of the paper's top edge, as it's drawn. At 60° a strip can cross by joining
  itself from one side and leaving by the other. While the paper glides, the sentence is already
  about where it will rest.
- Adding, undoing or reversing a fold, or pressing a pattern or "Flat strip", zooms all the way out.
  Changing the angle keeps the zoom.

### High contrast

- An earned star is solid and an unearned one is hollow, whatever the display's settings.
- With forced colors, as in Windows' contrast themes, the current level and step, the chosen card or
  turn, and an arm's clipped layers are filled with the theme's highlight. Every layer is outlined.

## The code

    stet run --watch       # serves the page, and follows your edits
    stet test --scripts    # runs the tests, and the script in test/
    stet prove             # proves the claims
    stet release           # writes the site to site/dist

The program is in site/src. A file's styles and tests are beside it under the same name, and the
styles that files share are in site/style.css.

| Files | What they have |
|-|-|
| folding, choices, stages, puzzle, steps, round, progress, way_back, worksheet, marks, layers, working, question | The rules, with their claims |
| geometry, pose, track, wall, scene, sketch, crossing | How the paper bends, whether it crosses itself, and where it lands on the screen |
| words, reasons, lessons | The sentences of the mat, of a verdict and of a working |
| game | The round, the saved score, and the moves that change them |
| playback, focus, address, commands | The animation's clock, where the focus goes, links, and the keys |
| own_strip, fold_your_own | The state and the view of "Fold your own" |
| app, and the rest | The other views |
| player.tests, helpers.tests | How tests play the page, read it back and write folds |
| game.tests, by_hand.tests, pairwise.tests | Plain models of a game, a working and crossing paper, kept apart from the code that they check |

The page uses Stet's look, icons, tabs, dialog, toasts, shortcuts, list_keys and zoomable. It leaves
out tooltips, since only Replay and the arrows that move a notch have no words, and those have
titles. A working's rows aren't a data table, since each is a picture with two buttons. The puzzle's
mat isn't zoomable, since its camera follows the paper, and on a phone a drag there should scroll to
the notebook. The offer to go back and the two notices aren't toasts, since they stay for a long time
and a toast would cover the notebook's corner. The offer doesn't use undo, since it holds just one
strip, which isn't always the latest.

### How far the tests go

- Creases and layers are compared with piles of paper for every order of up to seven folds, and
  rotated pictures for every pair of shapes of up to five. Deals are checked on 1,000 links a level.
- Crossings are looked for in every puzzle's resting paper. In "Fold your own", they're checked for
  every order of up to five folds at every angle, for 75 longer strips, and after 80 random moves.
- What the page shows is read back, and compared with answers that were worked out by hand. It's
  also compared with the model of a game after each of at least 250 random moves a level. That model
  takes its puzzles and its stopping stage from the proved rules.
- Strips that differ only in their secret have to give the notebook the same text and attributes.
- A saved score is cut short at every length, and has to be either all there or reported lost.
- In Chromium, the page is played at a phone's size, and buttons are pressed at random to look for
  a panic or a hang. The random moves and presses are the same on every run.
- Labels, focus and keys are tested, but no real screen reader has been tried.
- test/contrast.mjs reads the page's pixels with forced colors, from Node, since Stet's page tests
  can't. Its themes are Chromium's imitations, and Windows itself hasn't been tried.
