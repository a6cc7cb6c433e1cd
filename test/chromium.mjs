// Serves the built site and drives Chromium, for what a page test can't do, such as forcing colors.
import { spawn } from "node:child_process";
import { mkdtempSync, readFileSync, rmSync } from "node:fs";
import { createServer } from "node:http";
import { tmpdir } from "node:os";
import { extname, join } from "node:path";

const types = {
  ".html": "text/html",
  ".css": "text/css",
  ".js": "text/javascript",
  ".svg": "image/svg+xml",
};

function serve(request, response) {
  const path = new URL(request.url, "http://site").pathname.replace(/\/$/, "/index.html");
  try {
    const body = readFileSync(join(process.env.SITE, path));
    response.writeHead(200, { "content-type": types[extname(path)] ?? "text/plain" }).end(body);
  } catch {
    response.writeHead(404).end();
  }
}

// Calls `use` with a function that opens a tab, and closes everything afterward.
export async function withChromium(use) {
  const server = createServer(serve);
  await new Promise(listening => server.listen(0, "127.0.0.1", listening));
  const profile = mkdtempSync(join(tmpdir(), "iron-shell-"));
  const flags = ["--headless", "--remote-debugging-pipe", `--user-data-dir=${profile}`];

  // Chromium won't start as root with its own sandbox.
  if (process.getuid?.() === 0) flags.push("--no-sandbox");
  const program = process.env.CHROME || process.env.CHROME_PATH || "chromium";
  const browser = spawn(program, flags, { stdio: ["ignore", "ignore", "ignore", "pipe", "pipe"] });
  const exited = new Promise(resolve => browser.on("exit", resolve));

  const waiting = new Map();
  let unread = "", lastId = 0;
  browser.stdio[4].setEncoding("utf8").on("data", text => {
    const messages = (unread + text).split("\0");
    unread = messages.pop();
    for (const message of messages.map(JSON.parse)) waiting.get(message.id)?.(message);
  });

  async function send(method, params = {}, sessionId = undefined) {
    const id = ++lastId;
    browser.stdio[3].write(JSON.stringify({ id, method, params, sessionId }) + "\0");
    const { result, error } = await new Promise((resolve, reject) => {
      waiting.set(id, resolve);
      setTimeout(() => reject(new Error(`${method} got no answer`)), 60_000).unref();
    });
    if (error) throw new Error(`${method}: ${error.message}`);
    return result;
  }

  try {
    await use(async () => {
      const { targetId } = await send("Target.createTarget", { url: "about:blank" });
      const { sessionId } = await send("Target.attachToTarget", { targetId, flatten: true });
      const address = `http://127.0.0.1:${server.address().port}`;
      return new Tab(address, (method, params) => send(method, params, sessionId));
    });
  } finally {
    send("Browser.close").catch(() => browser.kill());
    await exited;
    server.close();
    rmSync(profile, { recursive: true, force: true, maxRetries: 5 });
  }
}

class Tab {
  constructor(address, send) {
    Object.assign(this, { address, send });
  }

  // Runs a function in the page, and returns its result.
  async run(code, ...args) {
    const { result, exceptionDetails } = await this.send("Runtime.evaluate", {
      expression: `(${code})(...${JSON.stringify(args)})`,
      awaitPromise: true,
      returnByValue: true,
    });
    if (exceptionDetails) throw new Error(exceptionDetails.exception.description);
    return result.value;
  }

  async waitFor(selector) {
    for (let tries = 0; tries < 1200; tries++) {
      if (await this.run(it => document.querySelector(it) !== null, selector)) return;
      await new Promise(resolve => setTimeout(resolve, 25));
    }

    throw new Error(`${selector} never appeared`);
  }

  // Saves this game, with no plans, and opens the page on it.
  async open(record) {
    await this.send("Page.navigate", { url: `${this.address}/icon.svg` });
    await this.waitFor("svg:root");
    await this.run(game => {
      localStorage.clear();
      localStorage.setItem("game", game);
      localStorage.setItem("sound", "false");
    }, JSON.stringify(record));
    await this.send("Page.navigate", { url: this.address });
    await this.waitFor(".board");
  }

  async click(selector) {
    await this.waitFor(selector);
    await this.run(async it => {
      document.querySelector(it).dispatchEvent(new MouseEvent("click", { bubbles: true }));

      // By the second frame, the page has drawn what the click changed.
      for (const _ of [1, 2]) await new Promise(requestAnimationFrame);
    }, selector);
  }

  // A picture of the window, as a PNG in base64.
  async screenshot() {
    return (await this.send("Page.captureScreenshot", { optimizeForSpeed: true })).data;
  }
}

// `names` has the names of tiles, with spaces between them.
export function recordOf(seed, skill, names) {
  const moves = names.split(" ").map(name => {
    const r = name.charCodeAt(0) - "D".charCodeAt(0);
    return { q: Number(name[1]) - 4 - Math.min(r, 0), r };
  });
  return { seed, skill, moves };
}
