#!/usr/bin/env node
// Nothing lies over anything else, in the windows and at the font sizes that README.md allows.
import assert from "node:assert/strict";
import {
  describe, expectInTheClear, faults, inspectPreview, longestNotices, panels, pileUpNotices, putWords,
} from "./support/checks.mjs";
import { withTab } from "./support/chromium.mjs";

// The smallest windows, common ones, and both sides of each width and height where the layout
// changes. Then some that are drawn at random, the same ones each time.
const screens = [];
for (const width of [360, 390, 639]) screens.push({ width, height: 640, font: 16 });
for (const width of [640, 641, 667, 767, 768, 800, 801, 844, 863, 864, 1199, 1200, 1920]) {
  for (const height of [360, 500, 501, 1024]) screens.push({ width, height, font: 16 });
}
for (const font of [20, 24]) {
  for (const width of [1024, 1201, 1366, 1800]) screens.push({ width, height: 650, font });
}
let seed = 1;
const between = (low, high) => low + (seed = seed * 48271 % 2147483647) % (high - low + 1);
for (let drawn = 0; drawn < 10; drawn++) {
  screens.push(
    { width: between(360, 640), height: between(640, 1000), font: between(12, 16) },
    { width: between(640, 1300), height: between(360, 700), font: between(12, 16) },
    { width: between(1024, 2000), height: between(650, 1100), font: between(17, 24) },
  );
}

// The most that the page can say in each place.
const longestHint = {
  ".hint": "Aiming for the waterworks. Nothing more fits as things are. Open the line from Brickfield substation to Rowan Gardens, and feed those homes, the hospital and the care home another way.",
};
const longestResult = {
  ".finale p:first-of-type": "The average home waited 14 h 35 min, and 12 lines tripped. The helper alone would still have 1,234 homes in the dark.",
  ".finale p:last-of-type": "The hospital was without power for 2 h 30 min and the waterworks for 1 h 04 min, but the care home kept going. So far, the helper alone has left the hospital without power for 2 h 27 min and the waterworks for 1 h 01 min, but kept the care home going.",
};

// This runs in the page, and lists what's wrong with these panels and what's in them.
function faultsOf(selector) {
  const overlap = (a, b) => a.left < b.right && b.left < a.right && a.top < b.bottom && b.top < a.bottom;
  const holds = (outer, box) =>
    outer.left <= box.left + 1 && box.right <= outer.right + 1 && outer.top <= box.top + 1 && box.bottom <= outer.bottom + 1;
  const boxOf = element => element.getBoundingClientRect();
  for (const animation of document.getAnimations()) animation.finish();
  const panels = [...document.querySelectorAll(selector)];
  const buttons = panels.flatMap(panel => [...panel.querySelectorAll("button")]);
  const faults = [];
  for (const [at, panel] of panels.entries()) {
    if (!holds(new DOMRect(0, 0, innerWidth, innerHeight), boxOf(panel))) faults.push(`${panel.className} leaves the window`);
    for (const other of panels.slice(0, at)) {
      if (overlap(boxOf(panel), boxOf(other))) faults.push(`${panel.className} overlaps ${other.className}`);
    }

    const list = panel.closest(".toasts");
    if (list && !holds(boxOf(list), boxOf(panel))) faults.push("a notice is cut off");

    const texts = document.createTreeWalker(panel, NodeFilter.SHOW_TEXT);
    for (let text; text = texts.nextNode();) {
      if (text.data.trim() === "" || !text.parentElement.checkVisibility()) continue;
      const range = new Range();
      range.selectNode(text);
      const owner = text.parentElement.closest("button");

      // Only the help may scroll, and its words show just within the part that does.
      const scroller = text.parentElement.closest(".help:has(> dl), .help :has(> dl)");
      if (!scroller && !holds(boxOf(panel), boxOf(owner ?? range))) faults.push(`"${text.data}" leaves its panel`);
      const lines = owner && boxOf(owner).width < boxOf(range).width ? [] : [...range.getClientRects()];
      for (const button of buttons) {
        if (button === owner || scroller && !overlap(boxOf(scroller), boxOf(button))) continue;
        if (lines.some(line => overlap(line, boxOf(button)))) faults.push(`"${button.textContent}" lies over "${text.data}"`);
      }
    }
  }

  return faults;
}

async function inspect(tab, state, selector, some = screens) {
  for (const screen of some) {
    await tab.show(screen);
    const found = await tab.run(faultsOf, selector);
    if (found.length > 0) faults.push(`${state}, ${describe(screen)}: ${found[0]}`);
  }
}

// However much the panels say, there's room for a chosen switch and its preview.
async function inspectFullPage(tab, state) {
  await inspect(tab, state, panels);
  await tab.press("ArrowUp");
  for (const screen of screens) {
    await tab.show(screen);
    await expectInTheClear(tab, ".chosen", screen, state);
    await inspectPreview(tab, screen, state);
  }
}

await withTab(async tab => {
  for (const screen of [{ width: 1366, height: 650, font: 24 }, { width: 1280, height: 720, font: 20 }]) {
    await tab.show(screen);
    await tab.visit("/?town=1");
    assert.equal(await tab.run(() => getComputedStyle(document.documentElement).fontSize), `${screen.font}px`);
    await tab.click(".facility[data-kind=care_home]");
    const said = `${await tab.text(".count")}. ${await tab.text(".hint")}`;
    if (!said.startsWith("896 of 5,602 homes lit. Aiming for the care home.")) faults.push(`a click on the care home: ${said}`);
    await inspect(tab, "aimed", panels, [screen]);
  }

  await tab.visit("/?town=1");
  await inspect(tab, "at first", panels);
  for (const [key, state] of [["?", "the help"], ["n", "the question"]]) {
    await tab.visit("/?town=1");
    await pileUpNotices(tab);
    await tab.press("d");
    await tab.press(key);
    assert(await tab.text("dialog[open]"));
    await inspect(tab, state, "dialog[open], .toast");
  }

  await tab.visit("/?town=1");
  await tab.press("a");
  await tab.wait(115);
  await tab.run(putWords, { ...longestResult, ...longestNotices });
  await inspectFullPage(tab, "the longest result");

  await tab.visit("/?town=1");
  await pileUpNotices(tab);
  await tab.run(putWords, longestHint);
  await inspectFullPage(tab, "the longest advice");
});
