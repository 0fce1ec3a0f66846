// Just enough to serve a built site and play it in Chromium, for what a page test can't do.
import { spawn, spawnSync } from "node:child_process";
import { once } from "node:events";
import { mkdtempSync, rmSync } from "node:fs";
import { readFile } from "node:fs/promises";
import { createServer } from "node:http";
import { tmpdir } from "node:os";
import { extname, join } from "node:path";

const types = { ".html": "text/html", ".js": "text/javascript", ".css": "text/css" };

// Serves a site until the script ends, and returns its address. `edit` may change each file's text.
export async function serve(site, edit = text => text) {
  const server = createServer(async (request, response) => {
    const path = new URL(request.url, "http://127.0.0.1").pathname.replace(/\/$/, "/index.html");
    const type = types[extname(path)];
    if (!type) return response.writeHead(404).end();
    const text = await readFile(join(site, path), "utf8");
    response.writeHead(200, { "content-type": type }).end(edit(text));
  });

  await once(server.listen(0, "127.0.0.1").unref(), "listening");
  return `http://127.0.0.1:${server.address().port}`;
}

function findChromium() {
  const { CHROME, CHROME_PATH } = process.env;
  const found = [CHROME, CHROME_PATH, "chromium", "chromium-browser", "google-chrome"]
    .find(command => command && spawnSync(command, ["--version"]).status === 0);
  if (!found) throw new Error("Put Chromium on PATH, or name it in CHROME_PATH.");
  return found;
}

// Calls `use` with a tab, and closes Chromium afterward.
export async function withTab(use) {
  const profile = mkdtempSync(join(tmpdir(), "water-"));
  const flags = [
    "--headless", "--hide-scrollbars", "--remote-debugging-pipe", "--disable-background-networking",
    "--force-prefers-reduced-motion", `--user-data-dir=${profile}`,
  ];
  if (process.env.STET_NO_BROWSER_SANDBOX === "1") flags.push("--no-sandbox");
  const stdio = ["ignore", "ignore", "ignore", "pipe", "pipe"];
  const chromium = spawn(findChromium(), flags, { stdio });
  const send = connect(chromium.stdio[3], chromium.stdio[4]);
  try {
    const { targetId } = await send("Target.createTarget", { url: "about:blank" });
    const { sessionId } = await send("Target.attachToTarget", { targetId, flatten: true });
    return await use(new Tab((method, params) => send(method, params, sessionId)));
  } finally {
    // Chromium may be gone before it has replied to this.
    send("Browser.close");
    await once(chromium, "exit");
    rmSync(profile, { recursive: true, maxRetries: 5 });
  }
}

// Chromium's DevTools protocol is JSON, with a zero byte after each message.
function connect(input, output) {
  const waiting = new Map();
  let count = 0, unread = "";
  output.setEncoding("utf8").on("data", text => {
    const messages = (unread + text).split("\0");
    unread = messages.pop();
    for (const reply of messages.map(message => JSON.parse(message))) {
      waiting.get(reply.id)?.(reply);
      waiting.delete(reply.id);
    }
  });

  return (method, params, sessionId) => new Promise((resolve, reject) => {
    waiting.set(++count, ({ result, error }) =>
      error ? reject(new Error(`${method}: ${error.message}`)) : resolve(result));
    input.write(JSON.stringify({ id: count, method, params, sessionId }) + "\0");
  });
}

class Tab {
  constructor(send) { this.send = send; }

  // Opens an address with nothing saved.
  async open(url, { width, height, hasTouch }) {
    this.hasTouch = hasTouch;
    const { origin } = new URL(url);
    await this.send("Page.navigate", { url: "about:blank" });
    await this.send("Storage.clearDataForOrigin", { origin, storageTypes: "local_storage" });
    await this.send("Emulation.setTouchEmulationEnabled", { enabled: hasTouch });
    const screen = { width, height, deviceScaleFactor: 1, mobile: false };
    await this.send("Emulation.setDeviceMetricsOverride", screen);
    await this.send("Page.navigate", { url });
    await this.run(async () => {
      const deadline = performance.now() + 60_000;
      while (!document.querySelector("#map")) {
        if (performance.now() > deadline) throw new Error("The page never drew its map.");
        await new Promise(requestAnimationFrame);
      }
    });
  }

  // Runs a function in the page, and returns its result.
  async run(code, ...values) {
    const expression = `(${code})(...${JSON.stringify(values)})`;
    const { result, exceptionDetails } =
      await this.send("Runtime.evaluate", { expression, awaitPromise: true, returnByValue: true });
    if (exceptionDetails) throw new Error(exceptionDetails.exception.description);
    return result.value;
  }

  // Taps or clicks the middle of an element, and waits for the page to be drawn again.
  async pick(selector) {
    const point = await this.run(selector => {
      const element = document.querySelector(selector);
      if (!element) throw new Error(`There's no ${selector}.`);
      element.scrollIntoView({ block: "nearest" });
      const { x, y, width, height } = element.getBoundingClientRect();
      return { x: x + width / 2, y: y + height / 2 };
    }, selector);

    if (this.hasTouch) {
      await this.send("Input.dispatchTouchEvent", { type: "touchStart", touchPoints: [point] });
      await this.send("Input.dispatchTouchEvent", { type: "touchEnd", touchPoints: [] });
    } else {
      const click = { ...point, button: "left", clickCount: 1 };
      await this.send("Input.dispatchMouseEvent", { type: "mousePressed", ...click });
      await this.send("Input.dispatchMouseEvent", { type: "mouseReleased", ...click });
    }

    await this.run(() => new Promise(requestAnimationFrame));
  }
}
