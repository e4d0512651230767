#!/usr/bin/env node
// Every preview can be read.
import assert from "node:assert/strict";
import { inspectPreview } from "./support/checks.mjs";
import { withTab } from "./support/chromium.mjs";

// Rests the mouse on each of town 2's switches.
async function hoverEverywhere(tab, screen) {
  await tab.show(screen);
  await tab.visit("/?town=2");
  const seen = new Set(), step = Math.floor(screen.height / 22);
  for (let x = step; x < screen.width; x += step) {
    for (let y = step; y < screen.height; y += step) {
      await tab.hover(x, y);
      const [frame] = await tab.boxes(".chosen");
      if (!frame || seen.has(`${frame.x} ${frame.y}`)) continue;
      seen.add(`${frame.x} ${frame.y}`);
      await inspectPreview(tab, screen, `resting at ${x} ${y}`);
    }
  }

  assert.equal(seen.size, 94);
}

await withTab(async tab => {
  for (const [width, height] of [[1280, 720], [844, 390]]) await hoverEverywhere(tab, { width, height, font: 16 });
});
