#!/usr/bin/env node
// What the page brings into view ends up in the clear, and its preview can be read.
import { expectInTheClear, inspectPreview, pileUpNotices } from "./support/checks.mjs";
import { withTab } from "./support/chromium.mjs";

const tours = [
  [360, 640, 16], [640, 360, 16], [667, 375, 16], [844, 390, 16], [768, 1024, 16], [1280, 720, 16],
  [1024, 650, 24], [1366, 650, 24],
].map(([width, height, font]) => ({ width, height, font }));

// Aims at each place, takes the arrows round the town's edge, and then changes the window.
async function lookAround(tab, town, screen, next) {
  await tab.show(screen);
  await tab.visit(`/?town=${town}`);
  await pileUpNotices(tab);
  const steps = ["hospital", "waterworks", "care_home"].map((kind, at) => [`${at + 1}`, `.map-sign [data-kind=${kind}]`]);
  for (const [way, presses] of [["Left", 14], ["Up", 8], ["Right", 14], ["Down", 8], ["Left", 14]]) {
    steps.push(...Array(presses).fill([`Arrow${way}`, ".chosen"]));
  }

  for (const [key, selector] of steps) {
    await tab.press(key);
    await expectInTheClear(tab, selector, screen, key);
    await inspectPreview(tab, screen, key);
  }

  await tab.show(next);
  await expectInTheClear(tab, ".chosen", next, "a change of window");
}

await withTab(async tab => {
  for (const [town, screen] of tours.entries()) await lookAround(tab, town, screen, tours.at(town - 1));
});
