// Drives the built page in Chromium, where the browser's font size can be set. A page test can't
// set that, and a style sheet can't stand in for it, since media queries only go by the browser's.
import { spawn } from "node:child_process";
import { once } from "node:events";
import { mkdtempSync, readFileSync, rmSync } from "node:fs";
import { createServer } from "node:http";
import { tmpdir } from "node:os";
import { extname, join } from "node:path";
import { setTimeout as sleep } from "node:timers/promises";

export const fontSizes = [9, 12, 16, 20, 24, 28, 32, 36];

// Zoomed laptops, phones both ways up, tablets and desktops, on both sides of each layout's limits.
export const windows = [
  [320, 200], [341, 162], [427, 203], [320, 568], [390, 740], [568, 320], [660, 360], [740, 360], [900, 520],
  [700, 521], [760, 950], [761, 521], [800, 950], [960, 600], [1120, 800], [1280, 400], [1280, 720],
  [1440, 900], [1920, 1080],
];

// One of the ride's kitchens. The lobby's sample kitchen is cream, and no ride's kitchen is.
const rideKitchen = ".doorway .scene:not(.decor-cream)";

const patience = 60_000;
const types = { ".html": "text/html", ".js": "text/javascript", ".css": "text/css" };

async function serve(site) {
  const server = createServer((request, response) => {
    const path = request.url.split("?")[0].replace(/\/$/, "/index.html");
    try {
      const body = readFileSync(join(site, path));
      response.writeHead(200, { "content-type": types[extname(path)] ?? "text/plain" }).end(body);
    } catch {
      response.writeHead(404).end();
    }
  });

  await once(server.listen(0, "127.0.0.1"), "listening");
  return server;
}

// Returns a function that sends a command of the DevTools protocol, and gives its result.
function connect(chromium) {
  const waiting = new Map();
  let [sent, unread] = [0, ""];
  chromium.stdio[4].setEncoding("utf8").on("data", (text) => {
    const messages = (unread + text).split("\0");
    unread = messages.pop();
    for (const { id, result, error } of messages.map((message) => JSON.parse(message))) {
      if (error) waiting.get(id)?.reject(new Error(error.message));
      else waiting.get(id)?.resolve(result);
      waiting.delete(id);
    }
  });

  return (method, params, sessionId) => new Promise((resolve, reject) => {
    waiting.set(++sent, { resolve, reject });
    setTimeout(() => reject(new Error(`Chromium didn't answer ${method}`)), patience).unref();
    chromium.stdio[3].write(`${JSON.stringify({ id: sent, method, params, sessionId })}\0`);
  });
}

// Runs in the page. Each frame comes at once and counts as a tenth of a second, but none comes while
// a kitchen is being glimpsed, until `letDoorsShut` is called.
function controlFrames(kitchen) {
  let [now, isHolding] = [0, true];
  const frame = (draw) => {
    if (!document.querySelector(kitchen)) isHolding = true;
    else if (isHolding) return setTimeout(frame, 5, draw);
    draw((now += 100));
  };

  window.requestAnimationFrame = (draw) => setTimeout(frame, 0, draw);
  window.letDoorsShut = () => { isHolding = false; };
}

class Tab {
  constructor(send, origin) { Object.assign(this, { send, origin }); }

  // Calls a function in the page.
  async run(code, ...args) {
    const expression = `(${code})(...${JSON.stringify(args)})`;
    const reply = await this.send("Runtime.evaluate", { expression, returnByValue: true });
    if (reply.exceptionDetails) throw new Error(reply.exceptionDetails.exception.description);
    return reply.result.value;
  }

  async until(isThere, wanted) {
    const deadline = Date.now() + patience;
    while (!(await this.run(isThere, wanted))) {
      if (Date.now() > deadline) throw new Error(`${wanted} never came`);
      await sleep(5);
    }
  }

  waitFor(selector) { return this.until((wanted) => document.querySelector(wanted) !== null, selector); }

  async visit(address) {
    await this.send("Page.navigate", { url: this.origin + address });
    await this.waitFor("main");
  }

  async setUp(fontSize, width, height) {
    await this.send("Page.setFontSizes", { fontSizes: { standard: fontSize } });
    await this.send("Emulation.setDeviceMetricsOverride", { width, height, deviceScaleFactor: 1, mobile: false });
    const query = `(width: ${width}px) and (height: ${height}px) and (min-width: ${(width - 1) / fontSize}rem) and (max-width: ${(width + 1) / fontSize}rem)`;
    await this.until((wanted) => matchMedia(wanted).matches, query);
  }

  // Presses the button that moves the ride on, as a player would who had to scroll to it.
  async call() {
    await this.waitFor(".call:not([aria-disabled=true])");
    await this.run(() => {
      const button = document.querySelector(".call");
      button.scrollIntoView({ block: "nearest" });
      button.click();
    });
  }

  // Calls the next floor, and keeps its doors from shutting until `whileOpen` is done.
  async glimpse(whileOpen = () => {}) {
    await this.call();
    await this.waitFor(rideKitchen);
    await whileOpen();
    await this.run(() => window.letDoorsShut());
    await this.waitFor(".call:not([aria-disabled=true])");
  }
}

// Calls `test` with a tab that has nothing saved, and a function that notes a failure.
export async function inChromium(test) {
  const server = await serve(process.env.SITE);
  const profile = mkdtempSync(join(tmpdir(), "doors-"));
  const chromium = spawn(
    process.env.CHROME_PATH ?? process.env.CHROME ?? "chromium",
    ["--headless", "--no-sandbox", "--mute-audio", "--remote-debugging-pipe", `--user-data-dir=${profile}`],
    { env: { ...process.env, TMPDIR: profile }, stdio: ["ignore", "ignore", "ignore", "pipe", "pipe"], detached: true },
  );

  const [command, exit, failures] = [connect(chromium), once(chromium, "exit"), []];
  exit.then(() => server.close());
  try {
    const { targetId } = await command("Target.createTarget", { url: "about:blank" });
    const { sessionId } = await command("Target.attachToTarget", { targetId, flatten: true });
    const send = (method, params) => command(method, params, sessionId);
    await send("Page.enable");
    await send("Page.addScriptToEvaluateOnNewDocument", { source: `(${controlFrames})(${JSON.stringify(rideKitchen)})` });
    await test(new Tab(send, `http://127.0.0.1:${server.address().port}`), (why) => failures.push(why));
  } finally {
    // Its whole group is ended, since a helper that outlived it could still write to the profile.
    process.kill(-chromium.pid, "SIGKILL");
    await exit;
    rmSync(profile, { recursive: true, force: true, maxRetries: 10 });
  }

  if (failures.length > 0) {
    console.error(`${failures.join("\n")}\n${failures.length} failed`);
    process.exitCode = 1;
  }
}
