// Drives the built site in Chromium, for what test_tabs can't do: set the browser's font size or a
// contrast theme, and compare pixels.
import { spawn, spawnSync } from "node:child_process";
import { once } from "node:events";
import fs from "node:fs";
import http from "node:http";
import os from "node:os";
import path from "node:path";
import { after } from "node:test";

const { CHROME, CHROME_PATH, SITE, STET_NO_BROWSER_SANDBOX } = process.env;
const types = { ".css": "text/css", ".html": "text/html", ".js": "text/javascript" };

const server = http.createServer((request, response) => {
  const { pathname } = new URL(request.url, "http://127.0.0.1");
  const file = path.join(SITE, pathname === "/" ? "index.html" : pathname);
  if (!fs.existsSync(file)) return response.writeHead(404).end();
  response.writeHead(200, { "content-type": types[path.extname(file)] ?? "image/svg+xml" });
  response.end(fs.readFileSync(file));
});
await once(server.listen(0, "127.0.0.1"), "listening");

const program = [CHROME, CHROME_PATH, "chromium", "chromium-browser", "google-chrome"]
  .find((name) => name && spawnSync(name, ["--version"]).status === 0);
if (!program) throw new Error("Chromium isn't on PATH, or named by CHROME or CHROME_PATH.");

const profile = fs.mkdtempSync(path.join(os.tmpdir(), "atoll-"));
const browser = spawn(program, [
  "--headless",
  "--remote-debugging-pipe",
  "--disable-background-networking",
  `--user-data-dir=${profile}`,
  // Without this, a headless browser says that it has no mouse.
  "--blink-settings=primaryHoverType=2,availableHoverTypes=2,primaryPointerType=4,availablePointerTypes=4",
  ...(STET_NO_BROWSER_SANDBOX ? ["--no-sandbox"] : []),
], { stdio: ["ignore", "ignore", "ignore", "pipe", "pipe"] });

const waiting = new Map();
let lastId = 0, unread = "";

browser.stdio[4].setEncoding("utf8").on("data", (text) => {
  const messages = (unread + text).split("\0");
  unread = messages.pop();
  for (const { id, result, error } of messages.map((message) => JSON.parse(message))) {
    if (error) waiting.get(id).reject(new Error(error.message));
    else waiting.get(id)?.resolve(result);
    waiting.delete(id);
  }
});

browser.on("exit", () => waiting.forEach(({ reject }) => reject(new Error("Chromium has gone."))));

function send(method, params = {}, sessionId) {
  browser.stdio[3].write(JSON.stringify({ id: ++lastId, method, params, sessionId }) + "\0");
  return new Promise((resolve, reject) => waiting.set(lastId, { resolve, reject }));
}

after(async () => {
  send("Browser.close").catch(() => {});
  await once(browser, "exit");
  server.close();
  fs.rmSync(profile, { recursive: true, maxRetries: 10 });
});

export const named = (label) => `[aria-label^="${label}"]`;
export const tool = (name) => `.tools button:nth-child(${["Fill", "Hint", "Erase"].indexOf(name) + 1})`;

// Takes steps in a new tab that has nothing saved.
export async function withTab(device, steps) {
  const { browserContextId } = await send("Target.createBrowserContext");
  const { targetId } = await send("Target.createTarget", { url: "about:blank", browserContextId });
  const { sessionId } = await send("Target.attachToTarget", { targetId, flatten: true });
  const tab = new Tab(sessionId, device.isTouch ?? false);
  try {
    await tab.open(device);
    await steps(tab);
  } finally {
    await send("Target.disposeBrowserContext", { browserContextId });
  }
}

class Tab {
  constructor(session, isTouch) {
    this.send = (method, params) => send(method, params, session);
    this.isTouch = isTouch;
  }

  async open({ atoll = "easy-1", width = 1280, height = 800, fontSize = 16, scheme, isForced }) {
    await this.send("Emulation.setTouchEmulationEnabled", { enabled: this.isTouch });
    await this.setFontSize(fontSize);
    await this.resize(width, height);
    await this.send("Emulation.setEmulatedMedia", {
      features: [
        { name: "prefers-color-scheme", value: scheme ?? "light" },
        { name: "forced-colors", value: isForced ? "active" : "none" },
        { name: "prefers-reduced-motion", value: "reduce" },
      ],
    });
    await this.send("Page.navigate", { url: `http://127.0.0.1:${server.address().port}/?atoll=${atoll}` });
    await this.run(async () => {
      for (let tries = 0; !document.querySelector(".block"); tries++) {
        if (tries === 3000) throw new Error("The page wasn't drawn.");
        await new Promise((resolve) => setTimeout(resolve, 10));
      }
    });
  }

  setFontSize(standard) {
    return this.send("Page.setFontSizes", { fontSizes: { standard } });
  }

  resize(width, height) {
    const metrics = { width, height, deviceScaleFactor: 1, mobile: this.isTouch };
    return this.send("Emulation.setDeviceMetricsOverride", metrics);
  }

  // Runs a function in the page, where it can't see this script's names.
  async run(code, ...args) {
    const expression = `(${code})(...${JSON.stringify(args)})`;
    const { result, exceptionDetails } =
      await this.send("Runtime.evaluate", { expression, awaitPromise: true, returnByValue: true });
    if (exceptionDetails) throw new Error(exceptionDetails.exception.description);
    return result.value;
  }

  // Waits until the page is drawn, and its transitions are over.
  waitUntilStill() {
    return this.run(async () => {
      for (let frame = 0; frame < 2; frame++) await new Promise(requestAnimationFrame);
      await Promise.allSettled(document.getAnimations().map((it) => it.finished));
    });
  }

  text(selector) {
    return this.run((it) => document.querySelector(it).textContent, selector);
  }

  attribute(selector, name) {
    return this.run((it, name) => document.querySelector(it).getAttribute(name), selector, name);
  }

  // Scrolls an element into view, and gives its middle.
  middle(selector) {
    return this.run((it) => {
      const element = document.querySelector(it);
      element.scrollIntoView({ block: "nearest", behavior: "instant" });
      const { x, y, width, height } = element.getBoundingClientRect();
      return { x: x + width / 2, y: y + height / 2 };
    }, selector);
  }

  // Clicks or taps whatever is on top at an element's middle.
  async press(selector, button = "left") {
    const point = await this.middle(selector);
    if (this.isTouch) {
      await this.send("Input.dispatchTouchEvent", { type: "touchStart", touchPoints: [point] });
      await this.send("Input.dispatchTouchEvent", { type: "touchEnd", touchPoints: [] });

      // A tapped button stays down for a moment after the finger has lifted.
      await this.waitUntilStill();
      await this.run(async () => {
        while (document.querySelector("button:active")) await new Promise(requestAnimationFrame);
      });
    } else {
      await this.send("Input.dispatchMouseEvent", { type: "mouseMoved", ...point });
      for (const type of ["mousePressed", "mouseReleased"]) {
        await this.send("Input.dispatchMouseEvent", { type, ...point, button, clickCount: 1 });
      }
    }
    await this.waitUntilStill();
  }

  // Puts the mouse on an element.
  async hover(selector) {
    await this.send("Input.dispatchMouseEvent", { type: "mouseMoved", ...await this.middle(selector) });
    await this.waitUntilStill();
  }

  // An element's pixels as they are on the screen, each with its place and how light it is.
  async picture(selector) {
    await this.middle(selector);
    const { data } = await this.send("Page.captureScreenshot", { optimizeForSpeed: true });
    const { width, bytes } = await this.run(async (it, png) => {
      const { x, y, width, height } = document.querySelector(it).getBoundingClientRect();
      const file = new Blob([Uint8Array.from(atob(png), (char) => char.charCodeAt(0))]);
      const image = await createImageBitmap(file, ...[x, y, width, height].map(Math.round));
      const canvas = new OffscreenCanvas(image.width, image.height).getContext("2d");
      canvas.drawImage(image, 0, 0);
      return { width: image.width, bytes: [...canvas.getImageData(0, 0, image.width, image.height).data] };
    }, selector, data);

    return Array.from({ length: bytes.length / 4 }, (_, at) => {
      const [r, g, b] = bytes.slice(4 * at, 4 * at + 3).map((byte) => (byte / 255) ** 2.2);
      return { x: at % width, y: Math.floor(at / width), light: 0.2126 * r + 0.7152 * g + 0.0722 * b };
    });
  }
}

// The pixels that differ between two pictures by more than a contrast ratio, which goes by lightness
// and not by hue.
export function changes(before, after, ratio) {
  return after.filter((pixel, at) => {
    const lights = [pixel.light + 0.05, before[at].light + 0.05];
    return Math.max(...lights) / Math.min(...lights) > ratio;
  });
}
