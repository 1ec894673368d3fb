#!/usr/bin/env node
// Looks at the page as it's drawn with forced colors, which is what Windows' contrast themes use.
import { withChromium } from "./chromium.mjs";
import { contrast, difference } from "./picture.mjs";

// The phone is as tall as its page, so that one picture has all of it.
const desktop = { width: 1280, height: 900 }, phone = { width: 390, height: 1500 };
const lightAndDark = display => [false, true].map(dark => ({ ...display, dark }));

// A star is solid if its middle has more of its outline's brightness than of its background's.
async function solidStars(tab) {
  const picture = await tab.picture();
  const solid = (await tab.words(".stars, .stars *", true)).sort((a, b) => a.box.x - b.box.x).map(({ box }) => {
    const behind = picture.at(box.x, box.y), middle = picture.at(box.x + box.width / 2, box.y + box.height * 0.53);
    return contrast(middle, behind) ** 2 > picture.contrastIn(box);
  });
  return [0, 3, 6, 9, 12].map(first => solid.slice(first, first + 3).filter(Boolean).length).join(" ");
}

// Which of several like things differs from each of the others over a third of its area.
async function standingOut(tab, selector) {
  const picture = await tab.picture(), boxes = await tab.boxes(selector);
  const looks = boxes.map(({ x, y }) => picture.within({ ...boxes[0], x, y }));
  return looks.findIndex(look => looks.every(other => other === look || difference(look, other) > 1 / 3));
}

async function starsAndLevels(open, display, expect) {
  const tab = await open("/?strip=whelp-2", display);
  expect("solid stars at first", await solidStars(tab), "0 0 0 0 0");
  await tab.press("Shape D", "Segment 2", "Segment 3", "Segment 6", "Unfold it");
  await tab.waitFor(".solved");
  expect("solid stars after a win", await solidStars(tab), "0 1 0 0 0");
  await tab.press("Dragon");
  expect("solid stars at Dragon", await solidStars(tab), "0 1 0 0 0");
  if (!display.forced) return;

  const picture = await tab.picture();
  const faint = (await tab.words(".level b")).filter(({ box }) => picture.contrastIn(box) < 7);
  expect("faint names", faint.map(word => word.text).join(), "");
  expect("the level that stands out", await standingOut(tab, ".level"), 4);
}

async function choicesAndLayers(open, display, expect) {
  const tab = await open("/?strip=dragon-1", display);
  await tab.press("Shape B");
  expect("the card that stands out", await standingOut(tab, ".cards label"), 1);
  await tab.press("Work it out", "Turn left");
  expect("the turn that stands out", await standingOut(tab, ".turns label"), 0);

  const picture = await tab.picture(), layers = await tab.boxes(".layers span");
  const behind = picture.at(layers[0].x - 3, layers[0].y);
  const inked = layers.map(box => picture.within(box)).map(look => difference(look, look.map(() => behind)));
  expect("layers that show", inked.filter(share => share > 0.1).length, 32);
  expect("layers that are filled", inked.flatMap((share, layer) => share > 0.75 ? [layer + 1] : []).join(), "12,13,14,15");
}

// Whatever is on show, its words can be read, and whatever is chosen or circled looks it.
async function expectPlain(tab, screen, expect) {
  const picture = await tab.picture();
  const faint = (await tab.words("body :not(:disabled, :disabled *)")).filter(({ box }) => picture.contrastIn(box) < 4.5);
  expect(`faint words in ${screen}`, faint.map(word => word.text).join(" "), "");

  const rings = await tab.boxes(".ring"), chosen = await tab.run(hideChoices);
  const without = await tab.picture();
  await tab.run(() => window.showChoices());
  const alike = chosen.filter(({ box }) => difference(picture.within(box), without.within(box)) < 0.15);
  expect(`choices that don't show in ${screen}`, alike.map(choice => choice.name).join(), "");

  for (const { x, y, width, height } of rings) {
    const rim = Array.from({ length: 360 }, (_, step) => [x + width / 2 * (1 + Math.cos(step)), y + height / 2 * (1 + Math.sin(step))]);
    expect(`a ring shows in ${screen}`, difference(rim.map(at => picture.at(...at)), rim.map(at => without.at(...at))) > 0.15, true);
  }
}

// This runs in the page. It hides the rings, and lists all that's chosen, which it draws as if it weren't.
function hideChoices() {
  const chosen = [], undo = [];
  for (const element of document.querySelectorAll("body *")) {
    const state = ["aria-pressed", "aria-selected", "aria-checked", "aria-current"]
      .find(name => (element.getAttribute(name) ?? "false") !== "false");
    if (!state && !element.checked) continue;
    const drawn = element.querySelector(".spot") ?? element;
    chosen.push({ name: element.ariaLabel ?? element.textContent, box: drawn.getBoundingClientRect().toJSON() });
    const was = state && element.getAttribute(state);
    const set = isOn => state ? element.setAttribute(state, isOn ? was : "false") : element.checked = isOn;
    set(false);
    undo.push(() => set(true));
  }
  for (const ring of document.querySelectorAll(".ring")) {
    ring.style.visibility = "hidden";
    undo.push(() => ring.style.visibility = "");
  }
  window.showChoices = () => undo.forEach(step => step());
  return chosen;
}

async function everyScreen(open, display, expect) {
  const tab = await open("/?strip=dragon-1", display);
  for (const [screen, buttons, lastToCome] of [
    ["a prediction", ["Shape B", "Segment 3", "Segment 6", "Segment 22", "Segment 28", "Snip"], ".notch"],
    ["a stop", ["Unfold it"], ".stopped"],
    ["a question", ["Work it out", "Turn right"], ".notched-arm"],
    ["a lesson", ["Open it"], ".stopped"],
    ["Fold your own", ["Fold your own"], ".fold-your-own"],
  ]) {
    await tab.press(...buttons);
    await tab.waitFor(lastToCome);
    await expectPlain(tab, screen, expect);
  }
}

await withChromium(async open => {
  const run = (check, display) => check(open, display, (what, found, wanted) => {
    if (found === wanted) return;
    console.error(`${JSON.stringify(display)}: ${what}: found "${found}", and not "${wanted}"`);
    process.exitCode = 1;
  });

  for (const [check, displays] of [
    [starsAndLevels, [{ ...desktop, forced: true }, { ...desktop, forced: false }]],
    [choicesAndLayers, [{ ...desktop, forced: true }, { ...phone, forced: true }]],
    [everyScreen, [{ ...desktop, forced: true }]],
  ]) {
    await Promise.all(displays.flatMap(lightAndDark).map(display => run(check, display)));
  }
});
