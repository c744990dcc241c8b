// Serves the built site to Chromium, for what a page test can't do: forced colors, and pixels.
import { spawn } from "node:child_process";
import { once } from "node:events";
import fs from "node:fs";
import http from "node:http";
import os from "node:os";
import path from "node:path";
import { setTimeout as sleep } from "node:timers/promises";

const contentTypes = { ".html": "text/html", ".js": "text/javascript", ".svg": "image/svg+xml" };

// Calls `steps` with a tab, and then stops the server and the browser.
export async function withTab(steps) {
  const { SITE, CHROME_PATH, CHROME } = process.env;
  const server = http.createServer((request, response) => {
    const name = request.url.startsWith("/?") ? "index.html" : request.url;
    fs.readFile(path.join(SITE, name), (error, body) => {
      if (error) return response.writeHead(404).end();
      response.writeHead(200, { "content-type": contentTypes[path.extname(name)] }).end(body);
    });
  });
  await once(server.listen(0, "127.0.0.1"), "listening");

  const profile = fs.mkdtempSync(path.join(os.tmpdir(), "crown-"));
  // Chromium won't start as root with its own sandbox on.
  const asRoot = process.getuid() == 0 ? ["--no-sandbox"] : [];
  const chromium = spawn(
    CHROME_PATH || CHROME || "chromium",
    ["--headless", "--remote-debugging-pipe", `--user-data-dir=${profile}`, ...asRoot],
    { stdio: ["ignore", "ignore", "ignore", "pipe", "pipe"], timeout: 300_000 },
  );
  const [send, closed] = [connect(chromium), once(chromium, "close")];
  try {
    const { targetId } = await send("Target.createTarget", { url: "about:blank" });
    const { sessionId } = await send("Target.attachToTarget", { targetId, flatten: true });
    const origin = `http://127.0.0.1:${server.address().port}`;
    await steps(new Tab((method, params) => send(method, params, sessionId), origin));
  } finally {
    chromium.kill();
    await closed;
    server.close();
    fs.rmSync(profile, { recursive: true, force: true, maxRetries: 10 });
  }
}

// Returns a function that makes a call of the DevTools protocol.
function connect(chromium) {
  const waiting = new Map();
  let [calls, unread] = [0, ""];
  chromium.stdio[4].setEncoding("utf8").on("data", text => {
    const messages = (unread + text).split("\0");
    unread = messages.pop();
    for (const reply of messages.map(message => JSON.parse(message))) waiting.get(reply.id)?.(reply);
  });
  chromium.on("close", () => waiting.forEach(answer => answer({ error: { message: "Chromium has gone" } })));

  return (method, params, sessionId) => new Promise((resolve, reject) => {
    waiting.set(++calls, ({ result, error }) => error ? reject(new Error(error.message)) : resolve(result));
    chromium.stdio[3].write(JSON.stringify({ id: calls, method, params, sessionId }) + "\0");
  });
}

class Tab {
  constructor(send, origin) {
    Object.assign(this, { send, origin });
  }

  // Calls a function in the page, and returns its result.
  async run(code, ...values) {
    const expression = `(${code})(...${JSON.stringify(values)})`;
    const reply = await this.send("Runtime.evaluate", { expression, awaitPromise: true, returnByValue: true });
    if (reply.exceptionDetails) throw new Error(reply.exceptionDetails.exception.description);
    return reply.result.value;
  }

  async waitFor(selector) {
    for (let tries = 0; tries < 1000; tries++) {
      // The call fails if the page is replaced under it.
      if (await this.run(selector => !!document.querySelector(selector), selector).catch(() => false)) return;
      await sleep(30);
    }
    throw new Error(`${selector} never came`);
  }

  // Opens a puzzle with nothing saved, in a "light" or a "dark" theme with forced colors.
  async open(address, theme) {
    const media = { "forced-colors": "active", "prefers-color-scheme": theme, "prefers-reduced-motion": "reduce" };
    await this.send("Emulation.setEmulatedMedia", { features: Object.entries(media).map(([name, value]) => ({ name, value })) });
    await this.send("Emulation.setDeviceMetricsOverride", { width: 1366, height: 1000, deviceScaleFactor: 1, mobile: false });
    await this.run(() => document.body.replaceChildren());
    await this.send("Storage.clearDataForOrigin", { origin: this.origin, storageTypes: "local_storage" });
    await this.send("Page.navigate", { url: this.origin + address });
    await this.waitFor(".grid");
  }

  async click(selector) {
    await this.waitFor(selector);
    await this.run(async selector => {
      document.querySelector(selector).dispatchEvent(new MouseEvent("click", { bubbles: true }));
      await new Promise(requestAnimationFrame);
    }, selector);
  }

  async press(selector, ...keys) {
    await this.run(selector => document.querySelector(selector).focus(), selector);
    for (const key of keys) {
      for (const type of ["keyDown", "keyUp"]) await this.send("Input.dispatchKeyEvent", { type, key });
      await this.run(() => new Promise(requestAnimationFrame));
    }
  }

  // Makes a change to an element for a moment. For each pixel in it, or within `margin` of it, this
  // returns the WCAG contrast between its color before and its color then.
  async contrastsOfChange(selector, at, change, margin = 0) {
    const clip = await this.run((selector, at, margin) => {
      window.changed = document.querySelectorAll(selector)[at];
      window.attributes = [...changed.attributes].map(({ name, value }) => [name, value]);
      const { x, y, width, height } = changed.getBoundingClientRect();
      return { x: x - margin, y: y - margin, width: width + 2 * margin, height: height + 2 * margin };
    }, selector, at, margin);

    // At twice the size, even a thin letter has pixels that are wholly ink.
    const picture = async () => (await this.send("Page.captureScreenshot", { clip: { ...clip, scale: 2 } })).data;
    const before = await picture();
    await this.run(`() => { (${change})(changed) }`);
    const after = await picture();
    await this.run(() => {
      changed.style.removeProperty("opacity");
      for (const [name, value] of attributes) if (name != "style") changed.setAttribute(name, value);
    });
    return this.run(contrastsBetween, before, after);
  }
}

// This runs in the page, which can decode the two pictures.
async function contrastsBetween(...pictures) {
  const linear = byte => byte <= 10 ? byte / 255 / 12.92 : ((byte / 255 + 0.055) / 1.055) ** 2.4;
  const [one, other] = await Promise.all(pictures.map(async picture => {
    const bitmap = await createImageBitmap(new Blob([Uint8Array.from(atob(picture), byte => byte.charCodeAt())]));
    const pen = new OffscreenCanvas(bitmap.width, bitmap.height).getContext("2d");
    pen.drawImage(bitmap, 0, 0);
    const { data } = pen.getImageData(0, 0, bitmap.width, bitmap.height);
    return Array.from({ length: data.length / 4 }, (_, at) =>
      0.2126 * linear(data[4 * at]) + 0.7152 * linear(data[4 * at + 1]) + 0.0722 * linear(data[4 * at + 2]) + 0.05);
  }));
  return one.map((light, at) => Math.max(light / other[at], other[at] / light));
}
