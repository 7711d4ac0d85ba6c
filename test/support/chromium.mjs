// Drives the built site in Chromium, for the browser's settings that a page test can't make.
import { spawn, spawnSync } from "node:child_process";
import { existsSync, mkdtempSync, readFileSync, rmSync, writeFileSync } from "node:fs";
import { createServer } from "node:http";
import { tmpdir } from "node:os";
import { extname, join } from "node:path";

const types = { ".html": "text/html", ".js": "text/javascript", ".css": "text/css", ".svg": "image/svg+xml" };

// Runs `steps` on a tab, and exits with 1 if any of its expectations failed.
export async function inChromium(steps) {
  const program = [process.env.CHROME, process.env.CHROME_PATH, "chromium", "chromium-browser", "google-chrome"]
    .find((name) => name && spawnSync(name, ["--version"]).status === 0);
  if (!program) return writeFileSync(process.env.SKIP_FILE, "Chromium wasn't found.");

  const server = await serve(process.env.SITE);
  const profile = mkdtempSync(join(tmpdir(), "total-time-"));
  const flags = ["--headless", "--no-sandbox", "--remote-debugging-pipe", `--user-data-dir=${profile}`];
  const browser = spawn(program, flags, { stdio: ["ignore", "ignore", "ignore", "pipe", "pipe"] });
  const exited = new Promise((resolve) => browser.on("exit", resolve));
  const deadline = setTimeout(() => browser.kill("SIGKILL"), 600_000);
  const call = connect(browser);
  try {
    const { targetId } = await call("Target.createTarget", { url: "about:blank" });
    const { sessionId } = await call("Target.attachToTarget", { targetId, flatten: true });
    const origin = `http://127.0.0.1:${server.address().port}`;
    await steps(new Tab((method, params) => call(method, params, sessionId), origin));
  } finally {
    call("Browser.close").catch(() => {});
    await exited;
    clearTimeout(deadline);
    server.close();
    rmSync(profile, { recursive: true, force: true, maxRetries: 10 });
  }
}

export function expect(isTrue, complaint) {
  if (isTrue) return;
  console.error(`failed: ${complaint}`);
  process.exitCode = 1;
}

function serve(folder) {
  const server = createServer((request, response) => {
    const { pathname } = new URL(request.url, "http://site");
    const file = join(folder, pathname === "/" ? "index.html" : pathname);
    if (!existsSync(file)) return response.writeHead(404).end();
    response.writeHead(200, { "content-type": types[extname(file)] ?? "text/plain" }).end(readFileSync(file));
  });
  return new Promise((resolve) => server.listen(0, "127.0.0.1", () => resolve(server)));
}

// Chromium's DevTools protocol has a JSON message, and then a zero byte, for each call and answer.
function connect(browser) {
  const waiting = new Map();
  let lastId = 0, unread = "";
  browser.stdio[4].setEncoding("utf8").on("data", (text) => {
    const messages = (unread + text).split("\0");
    unread = messages.pop();
    for (const { id, result, error } of messages.map((message) => JSON.parse(message))) {
      if (error) waiting.get(id)?.reject(new Error(error.message));
      else waiting.get(id)?.resolve(result);
      waiting.delete(id);
    }
  });
  browser.on("exit", () => waiting.forEach(({ reject }) => reject(new Error("Chromium has gone."))));
  return (method, params = {}, sessionId) => new Promise((resolve, reject) => {
    waiting.set(++lastId, { resolve, reject });
    browser.stdio[3].write(`${JSON.stringify({ id: lastId, method, params, sessionId })}\0`);
  });
}

class Tab {
  constructor(call, origin) { Object.assign(this, { call, origin }); }

  // Runs a function in the page, and gives what it returns.
  async run(code, ...args) {
    const expression = `(${code})(...${JSON.stringify(args)})`;
    const answer = await this.call("Runtime.evaluate", { expression, awaitPromise: true, returnByValue: true });
    if (answer.exceptionDetails) throw new Error(answer.exceptionDetails.exception?.description);
    return answer.result.value;
  }

  // Opens a district's first day, with nothing saved but these trips.
  async open(district, routes = []) {
    await this.load("/icon.svg", "svg");
    await this.run((career) => {
      localStorage.clear();
      localStorage.setItem("career", JSON.stringify(career));
    }, { shifts: { [`${district}-1`]: { routes } } });
    await this.load(`/?district=${district}&day=1`, ".map");
  }

  async load(address, selector) {
    const url = this.origin + address;
    await this.call("Page.navigate", { url });
    while (!await this.run((url, selector) => location.href === url && document.readyState === "complete"
      && document.querySelector(selector) !== null, url, selector));
  }

  // Waits until the page has been drawn, with any transition at its end.
  settle() {
    return this.run(async () => {
      for (const _ of [1, 2]) await new Promise(requestAnimationFrame);
      for (const animation of document.getAnimations()) {
        if (animation.effect.getComputedTiming().endTime !== Infinity) animation.finish();
      }
    });
  }

  async resize(width, height, deviceScaleFactor = 1) {
    await this.call("Emulation.setDeviceMetricsOverride", { width, height, deviceScaleFactor, mobile: false });
  }

  setTextSize(pixels) { return this.call("Page.setFontSizes", { fontSizes: { standard: pixels } }); }

  // Moves the pointer to an element's middle, once that has been scrolled to.
  async hover(selector) {
    const point = await this.run((selector) => {
      const element = document.querySelector(selector);
      element.scrollIntoView({ block: "center", behavior: "instant" });
      const { x, y, width, height } = element.getBoundingClientRect();
      return { x: x + width / 2, y: y + height / 2 };
    }, selector);
    await this.call("Input.dispatchMouseEvent", { type: "mouseMoved", ...point });
    await this.settle();
    return point;
  }

  async click(selector) {
    const point = await this.hover(selector);
    for (const type of ["mousePressed", "mouseReleased"]) {
      await this.call("Input.dispatchMouseEvent", { type, ...point, button: "left", clickCount: 1 });
    }
    await this.settle();
  }

  texts(selector) {
    return this.run((selector) => [...document.querySelectorAll(selector)].map((it) => it.textContent), selector);
  }

  // The window as a PNG, in base 64.
  async picture() { return (await this.call("Page.captureScreenshot")).data; }
}
