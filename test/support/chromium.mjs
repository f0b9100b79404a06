// Opens the built site in Chromium, to try what a page test can't: the browser's font size, and colors.
import { spawn } from "node:child_process";
import { once } from "node:events";
import { mkdtempSync, readFileSync, rmSync } from "node:fs";
import { createServer } from "node:http";
import { tmpdir } from "node:os";
import { extname, join } from "node:path";

const types = { ".html": "text/html", ".js": "text/javascript", ".css": "text/css", ".svg": "image/svg+xml" };

function serve(request, response) {
  const { pathname } = new URL(request.url, "http://127.0.0.1");
  const file = extname(pathname) ? pathname : "index.html";
  response.setHeader("content-type", types[extname(file)]);
  response.end(readFileSync(join(process.env.SITE, file)));
}

// Chromium's DevTools protocol is JSON, with a zero byte after each message.
function connect(chromium) {
  const waiting = new Map();
  let [count, unread] = [0, ""];
  chromium.stdio[4].setEncoding("utf8").on("data", (text) => {
    const messages = (unread + text).split("\0");
    unread = messages.pop();
    for (const message of messages.map((it) => JSON.parse(it))) {
      waiting.get(message.id ?? message.method)?.(message);
    }
  });

  const next = (key) => new Promise((resolve) => waiting.set(key, resolve));
  async function send(method, params, sessionId) {
    const id = ++count;
    chromium.stdio[3].write(JSON.stringify({ id, method, params, sessionId }) + "\0");
    const { result, error } = await next(id);
    if (error || result.exceptionDetails) throw new Error(JSON.stringify(error ?? result.exceptionDetails));
    return result;
  }

  return { send, next };
}

// By then the page has measured its map, and drawn whatever follows from that.
const settled = () => new Promise((done) => requestAnimationFrame(() => setTimeout(done)));

export async function openTab() {
  const server = createServer(serve).listen(0, "127.0.0.1");
  const profile = mkdtempSync(join(tmpdir(), "century-"));
  const flags = ["--headless", "--remote-debugging-pipe", `--user-data-dir=${profile}`];
  if (process.env.STET_NO_BROWSER_SANDBOX) flags.push("--no-sandbox");
  const chromium = spawn(process.env.CHROME_PATH ?? "chromium", flags, {
    stdio: ["ignore", "ignore", "ignore", "pipe", "pipe"],
  });

  const browser = connect(chromium);
  const { targetId } = await browser.send("Target.createTarget", { url: "about:blank" });
  const { sessionId } = await browser.send("Target.attachToTarget", { targetId, flatten: true });
  const send = (method, params) => browser.send(method, params, sessionId);
  await send("Page.enable");
  const origin = `http://127.0.0.1:${server.address().port}`;

  // Runs a function in the page, where it can use nothing but its arguments.
  async function run(code, ...args) {
    const expression = `(${code})(...${JSON.stringify(args)})`;
    return (await send("Runtime.evaluate", { expression, awaitPromise: true, returnByValue: true })).result.value;
  }

  return {
    run,

    // Each visit starts with nothing saved.
    async visit(address) {
      await send("Storage.clearDataForOrigin", { origin, storageTypes: "local_storage" });
      await Promise.all([browser.next("Page.loadEventFired"), send("Page.navigate", { url: origin + address })]);
      while (!(await run(() => document.querySelector("h1") !== null))) await run(settled);
      await run(settled);
    },

    // A window as narrow as a phone has a phone's scroll bars, which take up no room.
    async setWindow(width, height, fontSize) {
      await send("Emulation.setScrollbarsHidden", { hidden: width <= 640 });
      await send("Emulation.setDeviceMetricsOverride", { width, height, deviceScaleFactor: 1, mobile: false });
      await send("Page.setFontSizes", { fontSizes: { standard: fontSize } });
      await run(settled);
      await run(settled);
    },

    // Presses the controls that have these labels or words, in turn.
    async press(...labels) {
      for (const label of labels) {
        await run((label) => {
          const buttons = [...document.querySelectorAll("button")];
          buttons.find((it) => (it.ariaLabel ?? it.textContent.trim()) === label).click();
        }, label);
      }

      await run(settled);
    },

    async close() {
      await Promise.all([once(chromium, "exit"), browser.send("Browser.close")]);
      server.close();
      rmSync(profile, { recursive: true, force: true, maxRetries: 5 });
    },
  };
}
