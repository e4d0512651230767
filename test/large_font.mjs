#!/usr/bin/env node
// The page with the browser's font enlarged.
import assert from "node:assert/strict";
import { withTab } from "./support/chromium.mjs";

const panels = ".progress, .toolbar, .legend, .helper, .facilities";

const overlap = (a, b) => a.left < b.right && b.left < a.right && a.top < b.bottom && b.top < a.bottom;

async function expectPanelsApart(tab, screen) {
  const boxes = await tab.boxes(panels);
  for (const [at, box] of boxes.entries()) {
    const other = boxes.slice(0, at).find(other => overlap(box, other));
    assert(!other, `${box.name} overlaps ${other?.name} in ${JSON.stringify(screen)}`);
  }
}

await withTab(async tab => {
  for (const screen of [{ width: 1366, height: 650, font: 24 }, { width: 1280, height: 720, font: 20 }]) {
    await tab.show(screen);
    await tab.visit("/?town=1");
    assert.equal(await tab.run(() => getComputedStyle(document.documentElement).fontSize), `${screen.font}px`);
    await tab.click(".facility[data-kind=care_home]");
    assert.equal(await tab.text(".count"), "896 of 5,602 homes lit");
    assert.match(await tab.text(".hint"), /^Aiming for the care home\./);
    await expectPanelsApart(tab, screen);
  }
});
