// Drives the built site in Chromium. Unlike a page test, this can send input to a page that's busy.
import { spawn } from "node:child_process";
import { once } from "node:events";
import { mkdtempSync, readFileSync, rmSync } from "node:fs";
import { createServer } from "node:http";
import { tmpdir } from "node:os";
import { extname, join } from "node:path";
import { setTimeout as sleep } from "node:timers/promises";

const types = { ".html": "text/html", ".js": "text/javascript", ".svg": "image/svg+xml" };

function serve(site) {
  return createServer((request, response) => {
    const path = new URL(request.url, "http://127.0.0.1").pathname.replace(/^\/$/, "/index.html");
    try {
      const body = readFileSync(join(site, path));
      response.writeHead(200, { "content-type": types[extname(path)] ?? "text/plain" }).end(body);
    } catch {
      response.writeHead(404).end();
    }
  }).listen(0, "127.0.0.1");
}

// Returns a function that sends one DevTools command, and gives its answer.
function connect(browser) {
  const waiting = new Map();
  let count = 0, unread = "";
  browser.stdio[4].setEncoding("utf8").on("data", text => {
    const messages = (unread + text).split("\0");
    unread = messages.pop();
    for (const message of messages.map(it => JSON.parse(it))) waiting.get(message.id)?.(message);
  });

  return (method, params, sessionId) => new Promise((resolve, reject) => {
    waiting.set(++count, ({ error, result }) => error ? reject(Error(error.message)) : resolve(result));
    browser.stdio[3].write(JSON.stringify({ id: count, method, params, sessionId }) + "\0");
  });
}

export async function withTab(use) {
  const server = serve(process.env.SITE);
  await once(server, "listening");
  const profile = mkdtempSync(join(tmpdir(), "coats-"));
  // Chromium's sandbox often can't start in a container, and this only opens our own page.
  const flags = ["--headless", "--no-sandbox", "--remote-debugging-pipe", `--user-data-dir=${profile}`];
  const program = process.env.CHROME_PATH ?? process.env.CHROME ?? "chromium";
  const browser = spawn(program, flags, { stdio: ["ignore", "ignore", "ignore", "pipe", "pipe"] });
  const send = connect(browser), closed = once(browser, "close");
  const limit = setTimeout(() => { browser.kill(); throw Error("It took over five minutes."); }, 300_000);
  try {
    const { targetId } = await send("Target.createTarget", { url: "about:blank" });
    const { sessionId } = await send("Target.attachToTarget", { targetId, flatten: true });
    await send("Browser.setDownloadBehavior", { behavior: "deny" });
    await use(new Tab((method, params) => send(method, params, sessionId), server.address().port));
  } finally {
    send("Browser.close");
    await closed;
    clearTimeout(limit);
    server.close();
    rmSync(profile, { recursive: true, force: true, maxRetries: 5 });
  }
}

class Tab {
  constructor(send, port) { Object.assign(this, { send, port }); }

  // Runs a function in the page.
  async run(code, ...values) {
    const expression = `(${code})(...${JSON.stringify(values)})`;
    const answer = await this.send("Runtime.evaluate", { expression, awaitPromise: true, returnByValue: true });
    if (answer.exceptionDetails) throw Error(answer.exceptionDetails.exception.description);
    return answer.result.value;
  }

  async until(code, ...values) {
    while (!await this.run(code, ...values)) await sleep(20);
    await this.settle();
  }

  // Waits until all that has been sent is dealt with, and is painted.
  async settle() {
    await this.run(async () => { for (let left = 3; left > 0; left--) await new Promise(requestAnimationFrame); });
    this.settledAt = Date.now();
  }

  // The window is tall enough for the whole page, so that nothing has to be scrolled to.
  async open() {
    await this.send("Emulation.setDeviceMetricsOverride", { width: 1400, height: 3000, deviceScaleFactor: 1, mobile: false });
    await this.send("Page.navigate", { url: `http://127.0.0.1:${this.port}/` });
    await this.until(() => !!document.querySelector("tbody .status"));
  }

  async load(text) {
    const name = `drive-${this.loads = (this.loads ?? 0) + 1}.csv`;
    await this.run((text, name) => {
      const input = document.querySelector("input[type=file]"), transfer = new DataTransfer();
      transfer.items.add(new File([text], name));
      input.files = transfer.files;
      input.dispatchEvent(new Event("change", { bubbles: true }));
    }, text, name);
    await this.until(name => document.querySelector(".wordmark").textContent.includes(name), name);
  }

  // Returns the rows of a download, without its header. No cell here has a comma.
  async download() {
    await this.run(() => {
      window.makeAddress ??= URL.createObjectURL;
      URL.createObjectURL = file => makeAddress(window.lastFile = file);
    });
    await this.click("Download the drive");
    const text = await this.run(() => lastFile.text());
    return text.trim().split(/\r?\n/).slice(1).map(line => line.replaceAll('"', "").split(","));
  }

  // Returns the middle of the control whose label starts with these words, once it takes presses.
  async find(label) {
    const { point, isInTable } = await this.run(label => {
      const controls = [...document.querySelectorAll("button, label")].filter(it => it.checkVisibility());
      const control = controls.find(it => (it.ariaLabel ?? it.textContent).trim().startsWith(label));
      if (!control) throw Error(`There's no ${label}.`);
      const box = control.getBoundingClientRect();
      const point = { x: box.x + box.width / 2, y: box.y + box.height / 2 };
      return { point, isInTable: control.matches(".ledger button") };
    }, label);
    if (isInTable) await sleep(Math.max(0, this.settledAt + 250 - Date.now()));
    return point;
  }

  // These three return the events of one press, for `input`.
  mouse(point) {
    return ["mousePressed", "mouseReleased"].map(type => ["Mouse", { type, ...point, button: "left", clickCount: 1 }]);
  }

  finger(point) {
    return [["Touch", { type: "touchStart", touchPoints: [point] }], ["Touch", { type: "touchEnd", touchPoints: [] }]];
  }

  key(key) {
    const parts = { key, windowsVirtualKeyCode: { Tab: 9, Enter: 13, Escape: 27, " ": 32 }[key] };
    const text = { Enter: "\r", " ": " " }[key];
    return [["Key", { type: "keyDown", ...parts, text }], ["Key", { type: "keyUp", ...parts }]];
  }

  // All of these presses are made at one moment, before the page has answered any of them.
  async input(...presses) {
    const timestamp = Date.now() / 1000;
    await Promise.all(presses.flat().map(([kind, event]) => this.send(`Input.dispatch${kind}Event`, { ...event, timestamp })));
    await this.settle();
  }

  async click(label) { await this.input(this.mouse(await this.find(label))); }

  texts(selector) {
    return this.run(selector => [...document.querySelectorAll(selector)].map(it => it.innerText.replace(/\s+/g, " ").trim()), selector);
  }
}
