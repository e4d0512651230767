#!/usr/bin/env node
// Nothing lies over anything else, in the windows and at the font sizes that README.md allows.
import assert from "node:assert/strict";
import { withTab } from "./support/chromium.mjs";

const panels = ".progress, .toolbar, .legend, .helper, .facilities, .toast";

// The smallest windows, common ones, and both sides of each width and height where the layout
// changes. Then some that are drawn at random, the same ones each time.
const screens = [];
for (const width of [360, 390, 639]) screens.push({ width, height: 640, font: 16 });
for (const width of [640, 641, 667, 767, 768, 800, 801, 844, 863, 864, 1199, 1200, 1920]) {
  for (const height of [360, 500, 501, 1024]) screens.push({ width, height, font: 16 });
}
for (const font of [20, 24]) {
  for (const width of [1024, 1201, 1366, 1800]) screens.push({ width, height: 650, font });
}
let seed = 1;
const between = (low, high) => low + (seed = seed * 48271 % 2147483647) % (high - low + 1);
for (let drawn = 0; drawn < 10; drawn++) {
  screens.push(
    { width: between(360, 640), height: between(640, 1000), font: between(12, 16) },
    { width: between(640, 1300), height: between(360, 700), font: between(12, 16) },
    { width: between(1024, 2000), height: between(650, 1100), font: between(17, 24) },
  );
}

const tours = [
  [360, 640, 16], [640, 360, 16], [667, 375, 16], [844, 390, 16], [768, 1024, 16], [1280, 720, 16],
  [1024, 650, 24], [1366, 650, 24],
].map(([width, height, font]) => ({ width, height, font }));

// The most that the page can say in each place.
const longestNotices = {
  ".toast > span": "A gust has brought down the line from Brickfield substation to Rowan Gardens.",
};
const longestHint = {
  ".hint": "Aiming for the waterworks. Nothing more fits as things are. Open the line from Brickfield substation to Rowan Gardens, and feed those homes, the hospital and the care home another way.",
};
const longestResult = {
  ".finale p:first-of-type": "The average home waited 14 h 35 min, and 12 lines tripped. The helper alone would still have 1,234 homes in the dark.",
  ".finale p:last-of-type": "The hospital was without power for 2 h 30 min and the waterworks for 1 h 04 min, but the care home kept going. So far, the helper alone has left the hospital without power for 2 h 27 min and the waterworks for 1 h 01 min, but kept the care home going.",
};

function putWords(words) {
  for (const [selector, text] of Object.entries(words)) {
    const elements = document.querySelectorAll(selector);
    if (elements.length === 0) throw Error(`there's no ${selector}`);
    for (const element of elements) element.textContent = text;
  }
}

// This runs in the page, and lists what's wrong with these panels and what's in them.
function faultsOf(selector) {
  const overlap = (a, b) => a.left < b.right && b.left < a.right && a.top < b.bottom && b.top < a.bottom;
  const holds = (outer, box) =>
    outer.left <= box.left + 1 && box.right <= outer.right + 1 && outer.top <= box.top + 1 && box.bottom <= outer.bottom + 1;
  const boxOf = element => element.getBoundingClientRect();
  for (const animation of document.getAnimations()) animation.finish();
  const panels = [...document.querySelectorAll(selector)];
  const buttons = panels.flatMap(panel => [...panel.querySelectorAll("button")]);
  const faults = [];
  for (const [at, panel] of panels.entries()) {
    if (!holds(new DOMRect(0, 0, innerWidth, innerHeight), boxOf(panel))) faults.push(`${panel.className} leaves the window`);
    for (const other of panels.slice(0, at)) {
      if (overlap(boxOf(panel), boxOf(other))) faults.push(`${panel.className} overlaps ${other.className}`);
    }

    const list = panel.closest(".toasts");
    if (list && !holds(boxOf(list), boxOf(panel))) faults.push("a notice is cut off");

    const texts = document.createTreeWalker(panel, NodeFilter.SHOW_TEXT);
    for (let text; text = texts.nextNode();) {
      if (text.data.trim() === "" || !text.parentElement.checkVisibility()) continue;
      const range = new Range();
      range.selectNode(text);
      const owner = text.parentElement.closest("button");

      // Only the help may scroll, and its words show just within the part that does.
      const scroller = text.parentElement.closest(".help:has(> dl), .help :has(> dl)");
      if (!scroller && !holds(boxOf(panel), boxOf(owner ?? range))) faults.push(`"${text.data}" leaves its panel`);
      const lines = owner && boxOf(owner).width < boxOf(range).width ? [] : [...range.getClientRects()];
      for (const button of buttons) {
        if (button === owner || scroller && !overlap(boxOf(scroller), boxOf(button))) continue;
        if (lines.some(line => overlap(line, boxOf(button)))) faults.push(`"${button.textContent}" lies over "${text.data}"`);
      }
    }
  }

  return faults;
}

// This runs in the page too, and says what's wrong with the preview, if one is showing.
function faultOfPreview() {
  const card = document.querySelector(".switch-card");
  if (!card) return;
  const box = card.getBoundingClientRect();
  const meets = other => box.left < other.right && other.left < box.right && box.top < other.bottom && other.top < box.bottom;
  if (box.left < 0 || box.top < 0 || box.right > innerWidth || box.bottom > innerHeight) return "leaves the window";
  if (meets(document.querySelector(".chosen").getBoundingClientRect())) return "covers its switch";

  // Whatever else is there has to be behind it, where it can't show through.
  for (const other of document.querySelectorAll(".panels > *, .toast, .substation, .map-sign")) {
    const under = other.getBoundingClientRect();
    if (!meets(under)) continue;
    if (getComputedStyle(card).backgroundColor.startsWith("rgba")) return `mixes with ${other.className}`;
    card.style.pointerEvents = other.style.pointerEvents = "auto";
    const stack = document.elementsFromPoint(
      (Math.max(box.left, under.left) + Math.min(box.right, under.right)) / 2,
      (Math.max(box.top, under.top) + Math.min(box.bottom, under.bottom)) / 2,
    );
    card.style.pointerEvents = other.style.pointerEvents = "";

    // The point may be past one of the card's round corners.
    if (stack.includes(other) && stack.indexOf(other) < stack.indexOf(card)) return `is under ${other.className}`;
  }
}

const faults = [];

const describe = screen => `at ${screen.width} by ${screen.height}, font ${screen.font}`;

async function inspect(tab, state, selector, some = screens) {
  for (const screen of some) {
    await tab.show(screen);
    const found = await tab.run(faultsOf, selector);
    if (found.length > 0) faults.push(`${state}, ${describe(screen)}: ${found[0]}`);
  }
}

const overlap = (a, b) => a.left < b.right && b.left < a.right && a.top < b.bottom && b.top < a.bottom;

async function expectInTheClear(tab, selector, screen, after) {
  await tab.wait(0.2);
  const [mark] = await tab.boxes(selector);
  const isCovered = (await tab.boxes(panels)).some(panel => overlap(panel, mark));
  const isInWindow = mark.left >= 0 && mark.top >= 0 && mark.right <= screen.width && mark.bottom <= screen.height;
  if (isCovered || !isInWindow) faults.push(`after ${after}, ${describe(screen)}: ${selector} is hidden`);
}

// A card is measured once it's laid out, which the browser does before it paints.
async function inspectPreview(tab, screen, after) {
  await tab.run(() => new Promise(resume => new ResizeObserver(() => setTimeout(resume)).observe(document.body)));
  const fault = await tab.run(faultOfPreview);
  if (fault) faults.push(`a preview, after ${after}, ${describe(screen)}: it ${fault}`);
}

// Rests the mouse on each of town 2's switches.
async function hoverEverywhere(tab, screen) {
  await tab.show(screen);
  await tab.visit("/?town=2");
  const seen = new Set(), step = Math.floor(screen.height / 22);
  for (let x = step; x < screen.width; x += step) {
    for (let y = step; y < screen.height; y += step) {
      await tab.hover(x, y);
      const [frame] = await tab.boxes(".chosen");
      if (!frame || seen.has(`${frame.x} ${frame.y}`)) continue;
      seen.add(`${frame.x} ${frame.y}`);
      await inspectPreview(tab, screen, `resting at ${x} ${y}`);
    }
  }

  assert.equal(seen.size, 94);
}

// Lets the fuel run out and the gusts blow, with no move made.
async function pileUpNotices(tab) {
  await tab.press("x");
  await tab.wait(61);
  await tab.run(putWords, longestNotices);
}

// Aims at each place, takes the arrows round the town's edge, and then changes the window.
async function lookAround(tab, town, screen, next) {
  await tab.show(screen);
  await tab.visit(`/?town=${town}`);
  await pileUpNotices(tab);
  const steps = ["hospital", "waterworks", "care_home"].map((kind, at) => [`${at + 1}`, `.map-sign [data-kind=${kind}]`]);
  for (const [way, presses] of [["Left", 14], ["Up", 8], ["Right", 14], ["Down", 8], ["Left", 14]]) {
    steps.push(...Array(presses).fill([`Arrow${way}`, ".chosen"]));
  }

  for (const [key, selector] of steps) {
    await tab.press(key);
    await expectInTheClear(tab, selector, screen, key);
    await inspectPreview(tab, screen, key);
  }

  await tab.show(next);
  await expectInTheClear(tab, ".chosen", next, "a change of window");
}

// However much the panels say, there's room for a chosen switch and its preview.
async function inspectFullPage(tab, state) {
  await inspect(tab, state, panels);
  await tab.press("ArrowUp");
  for (const screen of screens) {
    await tab.show(screen);
    await expectInTheClear(tab, ".chosen", screen, state);
    await inspectPreview(tab, screen, state);
  }
}

await withTab(async tab => {
  for (const screen of [{ width: 1366, height: 650, font: 24 }, { width: 1280, height: 720, font: 20 }]) {
    await tab.show(screen);
    await tab.visit("/?town=1");
    assert.equal(await tab.run(() => getComputedStyle(document.documentElement).fontSize), `${screen.font}px`);
    await tab.click(".facility[data-kind=care_home]");
    const said = `${await tab.text(".count")}. ${await tab.text(".hint")}`;
    if (!said.startsWith("896 of 5,602 homes lit. Aiming for the care home.")) faults.push(`a click on the care home: ${said}`);
    await inspect(tab, "aimed", panels, [screen]);
  }

  for (const [town, screen] of tours.entries()) await lookAround(tab, town, screen, tours.at(town - 1));
  for (const [width, height] of [[1280, 720], [844, 390]]) await hoverEverywhere(tab, { width, height, font: 16 });

  await tab.visit("/?town=1");
  await inspect(tab, "at first", panels);
  for (const [key, state] of [["?", "the help"], ["n", "the question"]]) {
    await tab.visit("/?town=1");
    await pileUpNotices(tab);
    await tab.press("d");
    await tab.press(key);
    assert(await tab.text("dialog[open]"));
    await inspect(tab, state, "dialog[open], .toast");
  }

  await tab.visit("/?town=1");
  await tab.press("a");
  await tab.wait(115);
  await tab.run(putWords, { ...longestResult, ...longestNotices });
  await inspectFullPage(tab, "the longest result");

  await tab.visit("/?town=1");
  await pileUpNotices(tab);
  await tab.run(putWords, longestHint);
  await inspectFullPage(tab, "the longest advice");
});

if (faults.length > 0) {
  console.error(`${faults.join("\n")}\n${faults.length} faults`);
  process.exit(1);
}
