// Opens the built site in Chromium, for the scripts beside this file. They try what a page test
// can't set: the keyboard's layout, the browser's font size and a clipboard that refuses.
import { spawn } from "node:child_process";
import { mkdtempSync, readFile } from "node:fs";
import { rm } from "node:fs/promises";
import { createServer } from "node:http";
import { tmpdir } from "node:os";
import { extname, join } from "node:path";

const types = { ".html": "text/html", ".js": "text/javascript", ".css": "text/css" };
const longestRunMs = 600_000;

// This runs in the page. Frames come only when they're asked for, each a tenth of a second on.
function takeOverFrames() {
  let now = 0, count = 0;
  const waiting = new Map();
  window.requestAnimationFrame = callback => (waiting.set(++count, callback), count);
  window.cancelAnimationFrame = id => waiting.delete(id);
  window.runFrames = async frames => {
    for (let frame = 0; frame < frames; frame++) {
      await new Promise(resolve => setTimeout(resolve));
      now += 100;
      for (const [id, callback] of [...waiting]) {
        waiting.delete(id);
        callback(now);
      }
    }
    await new Promise(resolve => setTimeout(resolve));
  };
}

// So does this.
function hasSettled(width, height) {
  const canvas = document.querySelector("#park");
  return innerWidth === width && innerHeight === height && canvas !== null
    && canvas.width === canvas.clientWidth && canvas.height === canvas.clientHeight;
}

function serveSite() {
  const server = createServer((request, response) => {
    const path = new URL(request.url, "http://127.0.0.1").pathname.replace(/\/$/, "/index.html");
    readFile(join(process.env.SITE, path), (error, body) => {
      response.writeHead(error ? 404 : 200, { "content-type": types[extname(path)] ?? "text/plain" });
      response.end(body);
    });
  });
  return new Promise(resolve => server.listen(0, "127.0.0.1", () => resolve(server)));
}

// Returns a function that sends one command of the DevTools protocol, and gives its answer.
function connect(chromium) {
  const waiting = new Map();
  let count = 0, unread = "";
  chromium.stdio[4].setEncoding("utf8").on("data", text => {
    const messages = (unread + text).split("\0");
    unread = messages.pop();
    for (const message of messages.map(JSON.parse)) waiting.get(message.id)?.(message);
  });

  return (method, params = {}, sessionId) => new Promise((resolve, reject) => {
    waiting.set(++count, ({ error, result }) =>
      error ? reject(new Error(`${method}: ${error.message}`)) : resolve(result));
    chromium.stdio[3].write(JSON.stringify({ id: count, method, params, sessionId }) + "\0");
  });
}

// Each tab is on a first visit, with storage of its own.
async function openTab(sendToBrowser, home, { url = home, font = 16, hasTouch = false } = {}) {
  const { browserContextId } = await sendToBrowser("Target.createBrowserContext");
  const { targetId } = await sendToBrowser("Target.createTarget", { url: "about:blank", browserContextId });
  const { sessionId } = await sendToBrowser("Target.attachToTarget", { targetId, flatten: true });
  const send = (method, params) => sendToBrowser(method, params, sessionId);

  const tab = {
    send,
    close: () => sendToBrowser("Target.disposeBrowserContext", { browserContextId }),
    frames: count => tab.run(frames => runFrames(frames), count),
    key: (type, code, key, modifiers = 0) =>
      send("Input.dispatchKeyEvent", { type, code, key, modifiers }),

    // Calls a function in the page.
    async run(inPage, ...values) {
      const expression = `(${inPage})(...${JSON.stringify(values)})`;
      const { result, exceptionDetails } =
        await send("Runtime.evaluate", { expression, awaitPromise: true, returnByValue: true });
      if (exceptionDetails) throw new Error(result.description);
      return result.value;
    },

    // The page's first frame only starts its clock.
    async hold(code, key, frames, modifiers) {
      await tab.key("keyDown", code, key, modifiers);
      await tab.frames(frames + 1);
      await tab.key("keyUp", code, key, modifiers);
      await tab.frames(2);
    },

    async click(...labels) {
      for (const label of labels) {
        await tab.run(wanted => [...document.querySelectorAll("button")]
          .find(button => (button.ariaLabel ?? button.textContent) === wanted).click(), label);
        await tab.frames(2);
      }
    },

    // It goes by the usual route, which suits a copy of The Thin Court.
    async seal() {
      await tab.click("Seal it");
      for (const [code, frames] of [["KeyT", 15], ["KeyD", 6], ["KeyW", 14], ["KeyA", 6]]) {
        await tab.hold(code, "", frames);
      }
    },

    refuseClipboard: () => tab.run(() => {
      navigator.clipboard.writeText = navigator.clipboard.write = () => Promise.reject(new Error());
    }),

    // It waits until the picture has been drawn at its new size.
    async resize(width, height) {
      const metrics = { width, height, deviceScaleFactor: 1, mobile: false };
      await send("Emulation.setDeviceMetricsOverride", metrics);
      while (!await tab.run(hasSettled, width, height)) await tab.frames(1);
      await tab.frames(2);
    },
  };

  await send("Page.enable");
  await send("Page.setFontSizes", { fontSizes: { standard: font } });
  await send("Emulation.setTouchEmulationEnabled", { enabled: hasTouch });
  await send("Emulation.setEmulatedMedia", { features: [{ name: "prefers-reduced-motion", value: "reduce" }] });
  await send("Emulation.setFocusEmulationEnabled", { enabled: true });
  await send("Page.addScriptToEvaluateOnNewDocument", { source: `(${takeOverFrames})()` });
  await send("Page.navigate", { url });
  await tab.resize(1280, 800);
  return tab;
}

// Calls `steps` with a function that opens a tab.
export async function withBrowser(steps) {
  const server = await serveSite();
  const profile = mkdtempSync(join(tmpdir(), "park-"));
  const program = process.env.CHROME_PATH ?? process.env.CHROME ?? "chromium";

  // Chromium's own sandbox won't start as root.
  const flags = process.getuid() === 0 ? ["--no-sandbox"] : [];
  const chromium = spawn(
    program,
    [...flags, "--headless", "--remote-debugging-pipe", `--user-data-dir=${profile}`],
    { stdio: ["ignore", "ignore", "ignore", "pipe", "pipe"], timeout: longestRunMs },
  );

  const ended = new Promise(resolve => chromium.on("close", resolve));
  const send = connect(chromium);
  try {
    const url = `http://127.0.0.1:${server.address().port}/`;
    await Promise.race([
      steps(settings => openTab(send, url, settings)),
      ended.then(() => { throw new Error("Chromium ended early"); }),
    ]);
  } finally {
    send("Browser.close");
    await ended;
    server.close();

    // Chromium's helpers may still be writing there.
    await rm(profile, { recursive: true, force: true, maxRetries: 10 });
  }
}
