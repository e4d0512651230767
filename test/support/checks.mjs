// What the scripts share. They go on after a fault, and fail at the end.
export const faults = [];

process.on("exit", () => {
  if (faults.length === 0) return;
  console.error(`${faults.join("\n")}\n${faults.length} faults`);
  process.exitCode = 1;
});

export const describe = screen => `at ${screen.width} by ${screen.height}, font ${screen.font}`;

export const panels = ".progress, .toolbar, .legend, .helper, .facilities, .toast";

export const longestNotices = {
  ".toast > span": "A gust has brought down the line from Brickfield substation to Rowan Gardens.",
};

export function putWords(words) {
  for (const [selector, text] of Object.entries(words)) {
    const elements = document.querySelectorAll(selector);
    if (elements.length === 0) throw Error(`there's no ${selector}`);
    for (const element of elements) element.textContent = text;
  }
}

// Lets the fuel run out and the gusts blow, with no move made.
export async function pileUpNotices(tab) {
  await tab.press("x");
  await tab.wait(61);
  await tab.run(putWords, longestNotices);
}

const overlap = (a, b) => a.left < b.right && b.left < a.right && a.top < b.bottom && b.top < a.bottom;

export async function expectInTheClear(tab, selector, screen, after) {
  await tab.wait(0.2);
  const [mark] = await tab.boxes(selector);
  const isCovered = (await tab.boxes(panels)).some(panel => overlap(panel, mark));
  const isInWindow = mark.left >= 0 && mark.top >= 0 && mark.right <= screen.width && mark.bottom <= screen.height;
  if (isCovered || !isInWindow) faults.push(`after ${after}, ${describe(screen)}: ${selector} is hidden`);
}

// A card is measured once it's laid out, which the browser does before it paints.
export async function inspectPreview(tab, screen, after) {
  await tab.run(() => new Promise(resume => new ResizeObserver(() => setTimeout(resume)).observe(document.body)));
  const fault = await tab.run(faultOfPreview);
  if (fault) faults.push(`a preview, after ${after}, ${describe(screen)}: it ${fault}`);
}

// This runs in the page, and says what's wrong with the preview, if one is showing.
function faultOfPreview() {
  const card = document.querySelector(".switch-card");
  if (!card) return;
  const box = card.getBoundingClientRect();
  const meets = other => box.left < other.right && other.left < box.right && box.top < other.bottom && other.top < box.bottom;
  if (box.left < 0 || box.top < 0 || box.right > innerWidth || box.bottom > innerHeight) return "leaves the window";
  if (meets(document.querySelector(".chosen").getBoundingClientRect())) return "covers its switch";

  // Whatever else is there has to be behind it, where it can't show through.
  for (const other of document.querySelectorAll(".panels > *, .toast, .substation, .map-sign")) {
    const under = other.getBoundingClientRect();
    if (!meets(under)) continue;
    if (getComputedStyle(card).backgroundColor.startsWith("rgba")) return `mixes with ${other.className}`;
    card.style.pointerEvents = other.style.pointerEvents = "auto";
    const stack = document.elementsFromPoint(
      (Math.max(box.left, under.left) + Math.min(box.right, under.right)) / 2,
      (Math.max(box.top, under.top) + Math.min(box.bottom, under.bottom)) / 2,
    );
    card.style.pointerEvents = other.style.pointerEvents = "";

    // The point may be past one of the card's round corners.
    if (stack.includes(other) && stack.indexOf(other) < stack.indexOf(card)) return `is under ${other.className}`;
  }
}
