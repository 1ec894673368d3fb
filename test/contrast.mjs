#!/usr/bin/env node
// Looks at the page as it's drawn with forced colors, which is what Windows' contrast themes use.
import { withChromium } from "./chromium.mjs";
import { contrast, difference } from "./picture.mjs";

const desktop = { width: 1280, height: 900 };
const forcedDisplays = [false, true].map(dark => ({ ...desktop, forced: true, dark }));

// A star is solid if its middle has more of its outline's brightness than of its background's.
async function solidStars(tab) {
  const picture = await tab.picture();
  const solid = (await tab.words(".stars, .stars *", true)).sort((a, b) => a.box.x - b.box.x).map(({ box }) => {
    const behind = picture.at(box.x, box.y), middle = picture.at(box.x + box.width / 2, box.y + box.height * 0.53);
    return contrast(middle, behind) ** 2 > picture.contrastIn(box);
  });
  return [0, 3, 6, 9, 12].map(first => solid.slice(first, first + 3).filter(Boolean).length).join(" ");
}

// Which of several like things differs from each of the others over a third of its area.
async function standingOut(tab, selector) {
  const picture = await tab.picture(), boxes = await tab.boxes(selector);
  const looks = boxes.map(({ x, y }) => picture.within({ ...boxes[0], x, y }));
  return looks.findIndex(look => looks.every(other => other === look || difference(look, other) > 1 / 3));
}

async function starsAndLevels(open, display, expect) {
  const tab = await open("/?strip=whelp-2", display);
  expect("solid stars at first", await solidStars(tab), "0 0 0 0 0");
  await tab.press("Shape D", "Segment 2", "Segment 3", "Segment 6", "Unfold it");
  await tab.waitFor(".solved");
  expect("solid stars after a win", await solidStars(tab), "0 1 0 0 0");
  await tab.press("Dragon");
  expect("solid stars at Dragon", await solidStars(tab), "0 1 0 0 0");
  if (!display.forced) return;

  const picture = await tab.picture();
  const faint = (await tab.words(".level b")).filter(({ box }) => picture.contrastIn(box) < 7);
  expect("faint names", faint.map(word => word.text).join(), "");
  expect("the level that stands out", await standingOut(tab, ".level"), 4);
}

async function choicesAndLayers(open, display, expect) {
  const tab = await open("/?strip=dragon-1", display);
  await tab.press("Shape B");
  expect("the card that stands out", await standingOut(tab, ".cards label"), 1);
  await tab.press("Work it out", "Turn left");
  expect("the turn that stands out", await standingOut(tab, ".turns label"), 0);

  const picture = await tab.picture(), layers = await tab.boxes(".layers span");
  const behind = picture.at(layers[0].x - 3, layers[0].y);
  const inked = layers.map(box => picture.within(box)).map(look => difference(look, look.map(() => behind)));
  expect("layers that show", inked.filter(share => share > 0.1).length, 32);
  expect("layers that are filled", inked.flatMap((share, layer) => share > 0.75 ? [layer + 1] : []).join(), "12,13,14,15");
}

await withChromium(async open => {
  const run = (check, display) => check(open, display, (what, found, wanted) => {
    if (found === wanted) return;
    console.error(`${JSON.stringify(display)}: ${what}: found "${found}", and not "${wanted}"`);
    process.exitCode = 1;
  });

  for (const check of [starsAndLevels, choicesAndLayers]) {
    await Promise.all(forcedDisplays.map(display => run(check, display)));
  }
});
