# Unfold It in Your Head

A paper strip is folded in half a few times and snipped. Can you tell what it will look like when
every crease is opened to a right angle?

1. **Watch** the folds and the snip. You can replay any step, or move the paper with the slider.
2. **Predict** by choosing a shape, and marking one segment for each clipped layer.
3. **Unfold.** The strip opens a fold at a time beside your prediction. It stops at the first stage
   that contradicts you, circles the place, and lets you try again or see the answer.

There are five levels, from two folds to five. A right first try earns a star and adds to your
streak, both of which are kept in the browser. Share copies a link to the same strip. "Fold your
own" shows what any order of up to ten folds opens to.

It's written in Stet, whose pages are experimental. It has only been tried in Chromium, and needs
Node 22.15 or later to run or test.

    stet run --watch    # serves it at http://127.0.0.1:8080
    stet test           # runs the tests
    stet prove          # proves the claims
    stet release        # writes the site to site/dist

## The rules that it keeps

| Rule | Proved | Only tested |
|-|-|-|
| Every fold doubles the segments. | One more fold gives twice as many, up to ten folds. | Which way each crease turns. It's compared with a model that folds piles of paper, for every order of up to seven folds. |
| Each clipped layer makes exactly one notch. | Every puzzle has as many notches as clipped layers, each on a different segment of the strip. | Which segment lies in which layer, against the same model. |
| Wrong choices come from plausible mistakes. | Each shape in the pool of wrong choices is the real folds with one mistake applied. | What each mistake does, and that a puzzle gets enough choices. |
| No wrong choice is the answer turned around. | Every puzzle has exactly one right choice, and no other has the answer's turns, read from either end. | That this is the same as being able to rotate one picture onto the other, for every pair of shapes of up to five folds. |
| Unfolding stops at the first contradiction. | The stage that's found differs from the prediction, and no earlier one does. A right prediction is never stopped, and a wrong shape or mark never gets through. A round's clock stops at that stage, and can't pass it unless the answer is being shown. | Which arms and notches are out at the stages in between, which time on the clock belongs to each stage, and that the drawing follows the clock. |
| Nothing is given away early. | A round's clock can't pass the snip until a shape is chosen and all the marks are down. | That the score doesn't change while the strip is unfolding. |

It's also proved that recording a result never takes away a star or lowers the best streak. All that
the page draws and says is only tested: the tests read back the shapes, notches, counts and
sentences, and compare them with answers that were worked out by hand.

## Where the brief was silent

- The strip stands on its edge with one end pinned, so a left fold swings to the left of the screen.
- The mistakes are reversing one fold, swapping two neighbors, making the folds in the opposite
  order, and reversing them all.
- "Turned around" means rotated on the table, even if that puts the pin at the other end. Reversing
  the first fold does just that, so it's always discarded. A mirror image counts as a different
  shape. Two folds can only make two shapes, so the first level has two choices and the rest four.
- A stage contradicts a prediction if a turn differs, or if an arm has a different number of notches
  than the marks would put there when they're folded back up.
- The two hardest levels clip a run of inner layers, and the others clip from one side.
- Skipping a strip doesn't end a streak. A strip that's opened again straight away doesn't score
  twice.
- Layers are drawn apart so that they can be counted. The paper swings rigidly, so a long strip can
  pass through itself in mid-swing, where real paper would flex.

## The code

It's all in site/src.

| Files | What they have |
|-|-|
| folding, choices, stages, puzzle, steps, round, progress | The rules, with their claims |
| geometry, pose, track, wall, scene, sketch | How the paper bends, and where it lands on the screen |
| words, reasons | The sentences |
| game, dragon, commands | The page's state and keys |
| app, and the rest | The views |

The page uses Stet's look, icons, tabs, dialog, toasts, shortcuts, list_keys and zoomable. It leaves
out tooltips, since all but one button shows its own words. The puzzle's mat isn't zoomable, since
its camera follows the paper, and on a phone a drag there should scroll to the notebook.
