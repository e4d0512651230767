// Opens the built site in Chromium, for what a page test can't set: the browser's own font size.
import { spawn } from "node:child_process";
import { once } from "node:events";
import { mkdtemp, readFile, rm } from "node:fs/promises";
import { createServer } from "node:http";
import { tmpdir } from "node:os";
import { extname, join } from "node:path";

const types = { ".html": "text/html", ".js": "text/javascript", ".css": "text/css" };

// This runs in the page. The GPU draws nothing, and there are frames only while `pass` runs. Timers
// of a second or more never end, so notices pile up.
function holdFrames() {
  GPUCommandEncoder.prototype.beginRenderPass = () => new Proxy({}, { get: () => () => {} });
  GPUCanvasContext.prototype.configure = function ({ device, format, viewFormats }) {
    const unseen = device.createTexture({ size: [1, 1], format, viewFormats, usage: GPUTextureUsage.RENDER_ATTACHMENT });
    this.getCurrentTexture = () => unseen;
  };

  const setTimer = setTimeout;
  window.setTimeout = (callback, ms, ...values) => ms >= 1000 ? 0 : setTimer(callback, ms, ...values);

  let waiting = [], now = 0;
  const pause = () => new Promise(resume => setTimeout(resume));
  window.requestAnimationFrame = callback => waiting.push(callback);
  window.pass = async seconds => {
    for (let frame = 0; frame < seconds * 5; frame++) {
      for (const asked = Date.now(); waiting.length === 0; await pause()) {
        if (Date.now() - asked > 60_000) throw Error("the page has stopped asking for frames");
      }

      now += 200;
      for (const callback of waiting.splice(0)) callback(now);
      await pause();
    }
  };
}

export async function withTab(steps) {
  const server = createServer(async (request, response) => {
    const path = new URL(request.url, "http://127.0.0.1").pathname.replace(/^\/$/, "/index.html");
    const body = await readFile(join(process.env.SITE, path)).catch(() => null);
    response.writeHead(body ? 200 : 404, { "content-type": types[extname(path)] ?? "text/plain" });
    response.end(body);
  }).listen(0, "127.0.0.1");
  await once(server, "listening");

  const profile = await mkdtemp(join(tmpdir(), "lights-"));
  const flags = [
    "--headless", "--remote-debugging-pipe", `--user-data-dir=${profile}`,
    "--enable-unsafe-webgpu", "--use-webgpu-adapter=swiftshader", "--enable-unsafe-swiftshader",
  ];
  if (process.env.STET_NO_BROWSER_SANDBOX === "1") flags.push("--no-sandbox");
  const browser = spawn(process.env.CHROME_PATH ?? "chromium", flags, {
    stdio: ["ignore", "ignore", "ignore", "pipe", "pipe"],
  });
  const ended = once(browser, "close");

  const calls = [];
  let unread = "", sessionId;
  browser.stdio[4].setEncoding("utf8").on("data", chunk => {
    const messages = (unread + chunk).split("\0");
    unread = messages.pop();
    for (const reply of messages.map(text => JSON.parse(text))) calls[reply.id]?.(reply);
  });
  const send = (method, params) => new Promise((resolve, reject) => {
    const id = calls.push(reply => reply.error ? reject(Error(reply.error.message)) : resolve(reply.result)) - 1;
    browser.stdio[3].write(JSON.stringify({ id, method, params, sessionId }) + "\0");
  });

  // Calls a function in the page.
  const run = async (code, ...values) => {
    const expression = `(${code})(...${JSON.stringify(values)})`;
    const reply = await send("Runtime.evaluate", { expression, awaitPromise: true, returnByValue: true });
    if (reply.exceptionDetails) throw Error(reply.exceptionDetails.exception.description);
    return reply.result.value;
  };

  const tab = {
    send,
    run,
    wait: seconds => run(seconds => pass(seconds), seconds),
    text: selector => run(selector => document.querySelector(selector)?.textContent, selector),
    boxes: selector => run(
      selector => [...document.querySelectorAll(selector)].map(
        element => ({ name: element.className, ...element.getBoundingClientRect().toJSON() })
      ),
      selector,
    ),
    async show({ width, height, font }) {
      await send("Page.setFontSizes", { fontSizes: { standard: font } });
      await send("Emulation.setDeviceMetricsOverride", { width, height, deviceScaleFactor: 1, mobile: false });
    },
    async visit(address) {
      await send("Page.navigate", { url: `http://127.0.0.1:${server.address().port}${address}` });
      while (!await tab.text(".count"));
      await tab.wait(0.4);
    },
    async press(key) {
      for (const type of ["keyDown", "keyUp"]) await send("Input.dispatchKeyEvent", { type, key });
    },
    hover: (x, y) => send("Input.dispatchMouseEvent", { type: "mouseMoved", x, y }),
    async click(selector) {
      const [box] = await tab.boxes(selector);
      const at = { x: box.x + box.width / 2, y: box.y + box.height / 2, button: "left", clickCount: 1 };
      for (const type of ["mousePressed", "mouseReleased"]) await send("Input.dispatchMouseEvent", { type, ...at });
    },
  };

  try {
    const { targetId } = await send("Target.createTarget", { url: "about:blank" });
    ({ sessionId } = await send("Target.attachToTarget", { targetId, flatten: true }));
    await send("Page.enable");

    // The page asks before leaving a night that has a move in it.
    const source = `(${holdFrames})(); addEventListener("beforeunload", event => event.stopImmediatePropagation())`;
    await send("Page.addScriptToEvaluateOnNewDocument", { source });
    await steps(tab);
  } finally {
    sessionId = undefined;
    send("Browser.close");
    await ended;
    server.close();
    await rm(profile, { recursive: true, force: true, maxRetries: 10 });
  }
}
