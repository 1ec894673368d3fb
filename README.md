# Unfold It in Your Head

A paper strip is folded in half a few times and snipped. Can you tell what it will look like when
every crease is opened to a right angle?

1. **Watch** the folds and the snip. You can replay any step, or move the paper with the slider.
2. **Predict** by choosing a shape, and marking one segment for each clipped layer.
3. **Unfold.** The strip opens a fold at a time beside your prediction. It stops at the first stage
   that contradicts you, circles the place, and lets you try again or see the answer.

If you're stuck, **Work it out** asks about one fold at a time, opens it and explains it.

There are five levels, from two folds to five. A right first try earns a star and adds to your
streak, both of which are kept in the browser. Share copies a link to the same strip. "Fold your
own" shows what any order of up to ten folds opens to.

It's written in Stet, whose pages are experimental. It has only been tried in Chromium, and needs
Node 22.15 or later to run or test.

    stet run --watch       # serves it at http://127.0.0.1:8080
    stet test --scripts    # runs the tests, and the script in test/
    stet prove             # proves the claims
    stet release           # writes the site to site/dist

## What the owner has decided

- A reload may drop a half-made prediction, the offer to go back, and "Fold your own".
- "Fold your own" may be used in mid-puzzle, at no cost.
- A streak counts right first tries since the last miss, at any level. A skip doesn't end it, and
  the same folds under a new name can score.
- The paper may pass through itself in mid-swing, but never at rest. The one exception is "Fold your
  own", which then says so.
- "Turned around" means rotated, from either end, so a mirror image is a fair wrong choice. Two
  choices at Hatchling are fine, and marks are judged by each arm's count.
- The mat's step buttons may show which way each fold went during a working.
- A link whose two mistakes would repeat a card keeps its old third card.
- The cards keep their letters, though the one with both mistakes is always D unless D is right.
  Telling which are one slip from D takes the skill that the game teaches, and links matter more.

## The wrong cards

- Each wrong card is what the strip would open to after one mistake, except the third of them, by
  letter, at Drake, Wyvern and Dragon. That makes the first wrong card's mistake, and then the
  second's, on the folds that the first one left. It looks like any other, and is judged like one.
- If that shape is on another card already, even turned around, the third card has one mistake of
  its own instead.
- "Shape D is what you'd get if…" says just how the shape is made, with both mistakes in their
  order. A reversed fold is named by the way that it goes once reversed.
- Every link keeps its folds, its snip, its right letter and its first two wrong cards.

## Working it out

- "Work it out" is offered while a strip waits for a prediction, and beside "Try again". It has no
  shortcut. It uses up the strip's first try at once, in every tab, and the page says that it gives
  up the star for as long as the strip could score.
- Working never changes stars, streak or best, and a strip whose working has begun can never score.
- A working begins afresh, from the closed packet. "Back to predicting" closes the packet, and brings
  back the shape and marks. In between, A to D and U do nothing.
- The last fold opens first. Arms are numbered from the pin, and layers from the left, walking from
  the pin. Each question starts from the real strip, and shows its arms and their clipped layers.
- An answer is a turn for the new corner, and a share of each arm's notches between that arm, a of m,
  and arm 2m + 1 − a. So it always has one notch for each clipped layer. At first there's no turn,
  and all the notches stay.
- No fold opens, and nothing singles out its answer, until "Open it" is pressed with a turn chosen.
  The slider and Replay reach only what has been opened.
- "Right" or "Not quite" comes once the fold has opened, with an explanation. A miss is circled: the
  corner if it's wrong, or else the first arm whose count differs.
- The last opening says how many were right, names the shape and the notched segments, and offers
  only "Next strip".

## Which mark was wrong

- While predicting, each mark shows its segment's number. Wherever the notebook's drawing counts an
  arm's notches, in an unfolding or a working, it reads "×3", so a count never looks like a mark.
- When an unfolding blames an arm before the last stage, the marks that fold into it are named and
  picked out, all alike.
- Once "Show the answer" has opened the strip, the drawing shows right marks, wrong marks and missed
  notches, each with its number and its own outline. The verdict lists them too.

## Leaving a strip, links and keys

- When N, "New strip" or a level's button replaces a strip that's waiting for a prediction, even
  after "Try again", the page offers "Back to the last strip". That brings back the strip, its
  level, the chosen shape and the marks in their order. The strip that it replaces isn't counted as
  tried.
- An unfinished working is offered like a strip with a mark. It comes back at the same opening, with
  the answers so far.
- The offer ends when it's used, or when a segment is marked or "Work it out" is pressed on a newer
  strip. Until then it's for the strip that was left last, except that one with no shape chosen never
  displaces one that has, and one with only a shape never displaces one with a mark or a working.
- Leaving a strip and coming back never changes the score, or gives a strip another first try.
- If the address has a `strip` that names none, a random strip is dealt, `strip` is taken out of the
  address, and a notice says so, on either tab, until it's dismissed or another strip is dealt.
- When the focus is on a card, a letter key takes it to the card that it chooses. Anywhere else, the
  focus stays put.
- Until "Unfold it" is pressed, nothing in the notebook singles out the right shape or the real
  notches.

## Fold your own

- Creases open to any angle from 60° to 180°. Just when the resting strip crosses itself, a line under
  it says "Real paper couldn't lie like this: it would pass through itself." A screen reader gets
  that too. Its room is always kept, so it covers nothing and moves nothing.
- That goes by the line of the paper's top edge, as it's drawn. At 60° a strip can cross by joining
  itself from one side and leaving by the other. While the paper glides, the sentence is already
  about where it will rest.
- Adding, undoing or reversing a fold, or pressing a pattern or "Flat strip", zooms all the way out.
  Changing the angle keeps the zoom.

## Stars, the saved score and high contrast

- An earned star is solid and an unearned one is hollow, whatever the display's settings.
- With forced colors, as in Windows' contrast themes, the current level and step, the chosen card or
  turn, and an arm's clipped layers are filled with the theme's highlight. Every layer is outlined.
- If the page opens with a saved score that it can't read, the score starts again from nothing, and
  isn't repaired. A notice says so, on either tab, until it's dismissed or the page is reloaded. It
  shows each time that the page opens until a new score is saved, by a first try, a working or a move
  to a level above Hatchling. A first visit, or an older score that can be read, gets no notice.

## The rules that it keeps

The proofs are about the game's rules. **How the page uses those rules is only tested:** that each
button and key makes the right move, that the page shows what the rules answer, and that the score
is saved, outlasts a visit and is shared by tabs. That goes for every row, and the last column has
what else is only tested.

The *mat* is where the real strip is drawn, and the *notebook* is the panel where you answer. A
*stage* is the strip with some of its folds open, and an *arm* is one straight bundle of layers in
it. A *working* is a go at "Work it out".

| Rule | Proved | Only tested |
|-|-|-|
| Every fold doubles the segments. | One more fold gives twice as many, up to ten folds. | Which way each crease turns. |
| Each clipped layer makes exactly one notch. | Every puzzle clips some layers but not all. It has as many notches as clipped layers, each on a different segment. | Which segment lies in which layer, and which layers each level clips. |
| Wrong cards come from plausible mistakes. | Each wrong card is the real folds with its mistakes made in order, as "The wrong cards" says above. Each mistake changes just the folds that it names. There are two cards for two folds, and otherwise four. | That "Shape A is what you'd get if…" describes those mistakes, that deals vary, and that links keep what they dealt before. |
| No card is another one turned around. | Exactly one card is right. No two have the same turns, read from either end. | That this is the same as being able to rotate one picture onto the other. |
| Unfolding stops at the first contradiction. | Each stage has the turns and notches that folding the opened strip back up would give. Unfolding starts from the closed packet, and stops at the first stage that differs from your prediction. The verdict comes only then. The corner or arm that's blamed can be seen at that stage, and really differs. | That the rings go round the place that's blamed. |
| The verdict is fair. | A prediction passes just when it has the right shape and its marks are on the notches. It can't change while it's being judged. No segment is marked twice. A new mark removes at most one other, and only when all are down. | That the mark it removes is the oldest. |
| Nothing is given away early. | Outside a working, no fold opens until you've chosen a shape and made all your marks. The strip opens past a contradiction only by "Show the answer", and there's no trying again after that. While you predict, the notebook can't look up the real strip. Its worksheet, of the cards, the number of notches and your prediction, is the same whatever the answer is. | That no hint reaches the notebook another way, or shows outside it. That the score, the colors and the confetti wait for the verdict. |
| Only a right first try scores. | A right first try adds one to the streak, and a star at its level, up to three. A first miss ends the streak, and gains nothing. A strip that counts as tried stays so, and can't change the score. A random deal passes over such strips. No result lowers the stars or the best streak. | That a strip you've never played doesn't count as tried, and when the next level is offered. |
| A strip that's left can be had back. | Only a waiting strip or an unfinished working is offered. It's the one left last, with the two exceptions in "Leaving a strip, links and keys". It's kept just as it was left, so a second try is still a second try. Going back ends the offer. Neither dealing nor going back can record a win or a miss. | That the button covers nothing. |
| Working never scores. | The page gives up a first try before it begins a working. That marks a strip as tried, and changes nothing else. Going back to predicting doesn't restore the first try. | That it's the strip being worked out that's marked, and when the warning about the star shows. |
| A working gives nothing away early. | No fold opens until you've chosen a turn and asked to open it, whatever the slider or Replay does. Your answer can't change after that, and isn't checked until the fold is fully open. A question is the same however the closed folds went. | That the notebook keeps the secret while the fold is swinging open. |
| A working is true to the strip. | It starts from the closed packet, and leaves your prediction as it was. Each question has the real open folds, and each clipped layer in its real arm. An answer has one notch for each clipped layer, and is right just when the turn and every count are. A miss blames the new corner, or else the first arm that differs. Each right answer adds one to the total. The rule that it teaches is true: the layers on the fold's side swing out in reverse order. | Which of an arm's layers a question shows as clipped, and that it shows your own answer so far. |
| The marks are named fairly. | The rule for a blamed arm picks just the marks that fold into it, and none at the last stage. None is picked out before the verdict. A right mark is on a notch, a wrong one isn't, and a missed notch has no mark. | That the verdict does pick those marks out, and that right, wrong and missed wait for "Show the answer". |

Dealing a puzzle, marking a segment, judging a prediction and moving the clock on are also proved
not to panic, if the stack has room for ten folds. Other moves could panic without breaking a proof.
Nothing is proved about "Fold your own", or about whether paper crosses itself.

The tests go this far:

- Creases and layers are compared with a model that folds piles of paper, for every order of up to
  seven folds. Rotated pictures are compared for every pair of shapes of up to five.
- A search of every pair of pieces finds no crossing in any puzzle's resting paper. "Fold your own" is
  compared with it for every order of up to five folds at every angle, for 75 longer strips, and on
  the page after each of 80 random moves.
- What links deal, and what's said of each wrong card, are checked over 1,000 links a level. At the
  hard levels, the card that's most like the others has to be right about as often as chance.
- The shapes, notches, arrows, counts and sentences on the page are read back, and compared with
  answers that were worked out by hand.
- On each level, at least 250 random moves are played, and after each the page is compared with a
  plain model of a game. That model takes its puzzles and its stopping stage from the proved rules,
  and follows a working by splitting piles of paper.
- On each level, two puzzles with the same cards and different answers have to give the notebook the
  same text and the same values for about 50 attributes, at three stages of a prediction. So do two
  Whelp strips that differ in the fold that a working asks about, until it has opened.
- A fold is worked out by keys alone, and a whole Dragon on a 390 by 800 screen. Labels, focus and
  status regions are read back, but no real screen reader has been tried.
- A saved score is cut short at every length, and has to be either all there or reported lost.
- test/contrast.mjs reads the page's pixels with forced colors, light and dark. It counts the solid
  stars and the layers, and on five screens checks that every word can be read, and that every choice
  and ring shows. The themes are Chromium's imitations, and Windows itself hasn't been tried.
- In Chromium, buttons are pressed at random to look for a panic or a hang: 80 presses from each
  level, and 40 each from a wrong verdict, a right one, a working and the folding table.

The random moves and presses are the same on every run.

## Where the brief was silent

- The strip stands on its edge with one end pinned, so a left fold swings to the left of the screen.
- The mistakes are reversing one fold, swapping two neighbors, making the folds in the opposite
  order, and reversing them all.
- "Turned around" means rotated on the table, even if that puts the pin at the other end. Reversing
  the first fold does just that, so it's always discarded. A mirror image counts as a different
  shape. Two folds can only make two shapes, so the first level has two choices and the rest four.
- A stage contradicts a prediction if a turn differs, or if an arm has a different number of notches
  than the marks would put there when they're folded back up.
- The two hardest levels clip a run of inner layers, and the others clip from one side.
- A strip is known by the name in its link, and has one first try in each browser. The names of all
  that have been tried are saved with the score.
- Layers are drawn apart so that they can be counted.
- A reload drops a working, though not its cost. A fold that's opening can't be interrupted, except
  by leaving the strip.
- Marks on a wrong shape are graded by their segments' numbers.

## The code

It's all in site/src, apart from the test in test/. That's written for Node, since Stet's page tests
can't force the colors or read the page's pixels.

| Files | What they have |
|-|-|
| folding, choices, stages, puzzle, steps, round, progress, way_back, worksheet, marks, layers, working, question | The rules, with their claims |
| geometry, pose, track, wall, scene, sketch, crossing | How the paper bends, whether it crosses itself, and where it lands on the screen |
| words, reasons, lessons | The sentences |
| game, dragon, commands | The page's state and keys |
| app, and the rest | The views |

The page uses Stet's look, icons, tabs, dialog, toasts, shortcuts, list_keys and zoomable. It leaves
out tooltips, since only Replay and the arrows that move a notch have no words, and those have
titles. A working's rows aren't a data table, since each is a picture with two buttons. The puzzle's
mat isn't zoomable, since its camera follows the paper, and on a phone a drag there should scroll to
the notebook. The offer to go back and the notices of a damaged link or score aren't toasts, since
they stay for a long time and a toast would cover the notebook's corner. The offer doesn't use undo,
since it holds just one strip, which isn't always the latest.
