// Opens the built site in Chromium. The scripts check there what a page test can't see: the call of
// window.print, how the pattern falls onto paper with any fonts, and the screen in forced colors.
import { spawn, spawnSync } from "node:child_process";
import { once } from "node:events";
import { mkdirSync, mkdtempSync, readFile, rmSync, writeFileSync } from "node:fs";
import { createServer } from "node:http";
import { tmpdir } from "node:os";
import { extname, join } from "node:path";
import { setTimeout as sleep } from "node:timers/promises";

const longestWaitMs = 30_000;
const longestScriptMs = 300_000;
const contentTypes = {
  ".html": "text/html",
  ".js": "text/javascript",
  ".css": "text/css",
  ".svg": "image/svg+xml",
  ".wasm": "application/wasm",
};

// Calls `steps` with a Tab, and then stops the browser and the server. `fonts` are the two sizes in
// Chromium's settings, in pixels.
export async function withTab(steps, fonts = { size: 16, minimum: 0 }) {
  const program = findChromium();
  if (!program) return writeFileSync(process.env.SKIP_FILE, "Chromium wasn't found");

  const server = createServer(serveSite).listen(0, "127.0.0.1");
  await once(server, "listening");
  const profile = mkdtempSync(join(tmpdir(), "balloon-"));
  setFonts(profile, fonts);
  const flags = ["--headless", "--remote-debugging-pipe", `--user-data-dir=${profile}`];
  flags.push("--disable-background-networking", "--force-prefers-reduced-motion");

  // Chromium has no sandbox for root. It loads nothing here but our own site.
  if (process.getuid?.() === 0) flags.push("--no-sandbox");
  const stdio = ["ignore", "ignore", "pipe", "pipe", "pipe"];
  const browser = spawn(program, flags, { stdio, timeout: longestScriptMs });

  // Its helpers can outlive it, and write to the profile. This pipe closes once they've all gone.
  browser.stderr.resume();
  const ended = once(browser, "close");
  const send = connect(browser, ended);
  try {
    const { targetId } = await send("Target.createTarget", { url: "about:blank" });
    const { sessionId } = await send("Target.attachToTarget", { targetId, flatten: true });
    const origin = `http://127.0.0.1:${server.address().port}`;
    await steps(new Tab(origin, (method, params) => send(method, params, sessionId)));
  } finally {
    send("Browser.close").catch(() => {}); // It may be gone before it can answer.
    await ended;
    server.close();
    rmSync(profile, { recursive: true, force: true });
  }
}

function findChromium() {
  const names = [process.env.CHROME, process.env.CHROME_PATH, "chromium", "chromium-browser"];
  return names.find(name => name && spawnSync(name, ["--version"]).status === 0);
}

// The settings page keeps fixed-width type 3 pixels smaller than the rest.
function setFonts(profile, { size, minimum }) {
  const webprefs = { default_font_size: size, default_fixed_font_size: size - 3, minimum_font_size: minimum };
  mkdirSync(join(profile, "Default"));
  writeFileSync(join(profile, "Default", "Preferences"), JSON.stringify({ webkit: { webprefs } }));
}

function serveSite({ url }, response) {
  const path = url === "/" ? "/index.html" : new URL(url, "http://site").pathname;
  readFile(join(process.env.SITE, path), (error, body) => {
    const type = contentTypes[extname(path)] ?? "application/octet-stream";
    response.writeHead(error ? 404 : 200, { "content-type": type }).end(body);
  });
}

// Returns a function that sends one command of the DevTools protocol, and gives its result.
function connect(browser, ended) {
  const waiting = new Map();
  let lastId = 0;
  let unread = "";
  browser.stdio[4].setEncoding("utf8").on("data", text => {
    const messages = (unread + text).split("\0");
    unread = messages.pop();
    for (const reply of messages.map(JSON.parse)) waiting.get(reply.id)?.(reply);
  });

  browser.stdio[3].on("error", () => browser.kill());
  const lost = ended.then(() => ({ error: { message: "Chromium has stopped" } }));
  return async (method, params, sessionId) => {
    const id = ++lastId;
    const reply = new Promise(resolve => waiting.set(id, resolve));
    browser.stdio[3].write(JSON.stringify({ id, method, params, sessionId }) + "\0");
    const { result, error } = await Promise.race([reply, lost]);
    if (error) throw new Error(`${method}: ${error.message}`);
    return result;
  };
}

class Tab {
  constructor(origin, send) {
    this.origin = origin;
    this.send = send;
  }

  // Opens the page on a saved design. The icon is a place to save it from, where no page is running.
  async open(design) {
    await this.send("Page.navigate", { url: `${this.origin}/icon.svg` });
    await this.until(() => location.pathname === "/icon.svg");
    await this.run(text => localStorage.setItem("design", text), JSON.stringify(design));
    await this.send("Page.navigate", { url: `${this.origin}/` });
    const panels = ` ${(design.rows * design.segments).toLocaleString("en-US")} panels`;
    await this.until(text => document.querySelector("#summary")?.textContent.includes(text), panels);
  }

  // Runs a function in the page, where it sees only its argument.
  async run(code, argument = null) {
    const expression = `(${code})(${JSON.stringify(argument)})`;
    const options = { expression, returnByValue: true, awaitPromise: true, userGesture: true };
    const { result, exceptionDetails } = await this.send("Runtime.evaluate", options);
    if (exceptionDetails) throw new Error(result.description);
    return result.value;
  }

  async until(condition, argument = null) {
    const deadline = Date.now() + longestWaitMs;
    while (!(await this.run(condition, argument))) {
      if (Date.now() > deadline) throw new Error(`never came true: (${condition})(${argument})`);
      await sleep(20);
    }
  }

  async click(label) {
    await this.until(text => {
      const buttons = [...document.querySelectorAll("button:enabled")];
      const button = buttons.find(it => it.textContent.trim() === text);
      button?.click();
      return button !== undefined;
    }, label);
  }

  // Turns to the Pattern view, and leaves just these parts ticked.
  async tickOnly(labels) {
    await this.click("Pattern");
    await this.until(() => document.querySelector("#ticks") !== null);
    await this.run(async wanted => {
      const boxes = [...document.querySelectorAll("#ticks input")];
      const isWanted = box => wanted.includes(box.labels[0].textContent.trim());

      // The ticking comes first, as the last box can't be unticked.
      for (const box of [...boxes.filter(isWanted), ...boxes.filter(it => !isWanted(it))]) {
        if (box.checked !== isWanted(box)) box.click();
        await new Promise(requestAnimationFrame);
      }
    }, labels);
  }
}
