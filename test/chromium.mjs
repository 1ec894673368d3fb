// Opens the built site in Chromium, for what a page test can't do: force the colors, and read pixels.
import { spawn } from "node:child_process";
import { once } from "node:events";
import { mkdtempSync, readFileSync, rmSync } from "node:fs";
import { createServer } from "node:http";
import { tmpdir } from "node:os";
import { extname, join } from "node:path";
import { setTimeout as sleep } from "node:timers/promises";
import { readPicture } from "./picture.mjs";

const scale = 2;
const types = { ".html": "text/html", ".js": "text/javascript", ".css": "text/css", ".svg": "image/svg+xml" };

// Gives `use` a function that opens an address in a fresh browser, and cleans up afterward.
export async function withChromium(use) {
  const server = createServer(serve).listen(0, "127.0.0.1");
  await once(server, "listening");
  const profile = mkdtempSync(join(tmpdir(), "unfold-"));
  const flags = ["--headless", "--remote-debugging-pipe", "--disable-lcd-text", `--user-data-dir=${profile}`];
  if (process.env.STET_NO_BROWSER_SANDBOX === "1") flags.push("--no-sandbox");
  const chromium = spawn(process.env.CHROME_PATH ?? "chromium", flags, {
    stdio: ["ignore", "ignore", "ignore", "pipe", "pipe"],
  });
  const send = connect(chromium);
  const closed = once(chromium, "close");
  const open = (address, display) => openTab(send, `http://127.0.0.1:${server.address().port}${address}`, display);
  try {
    await Promise.race([use(open), closed.then(() => Promise.reject(new Error("Chromium stopped early")))]);
  } finally {
    send("Browser.close");
    await closed;
    server.close();
    rmSync(profile, { recursive: true, force: true, maxRetries: 5 });
  }
}

function serve(request, response) {
  const path = new URL(request.url, "http://site").pathname.replace(/\/$/, "/index.html");
  try {
    const body = readFileSync(join(process.env.SITE, path));
    response.writeHead(200, { "content-type": types[extname(path)] ?? "text/plain" }).end(body);
  } catch {
    response.writeHead(404).end();
  }
}

// The DevTools protocol is JSON, with a zero byte after each message.
function connect(chromium) {
  const waiting = new Map();
  let lastId = 0, unread = "";
  chromium.stdio[4].setEncoding("utf8").on("data", text => {
    const messages = (unread + text).split("\0");
    unread = messages.pop();
    for (const { id, result, error } of messages.map(message => JSON.parse(message))) {
      if (error) waiting.get(id).reject(new Error(error.message));
      else waiting.get(id)?.resolve(result);
    }
  });
  return (method, params, sessionId) => new Promise((resolve, reject) => {
    waiting.set(++lastId, { resolve, reject });
    chromium.stdio[3].write(JSON.stringify({ id: lastId, method, params, sessionId }) + "\0");
  });
}

async function openTab(sendToBrowser, url, { forced, dark, width, height }) {
  const { browserContextId } = await sendToBrowser("Target.createBrowserContext");
  const { targetId } = await sendToBrowser("Target.createTarget", { url: "about:blank", browserContextId });
  const { sessionId } = await sendToBrowser("Target.attachToTarget", { targetId, flatten: true });
  const send = (method, params) => sendToBrowser(method, params, sessionId);

  // Calls a function in the page.
  async function run(code, ...values) {
    const expression = `(${code})(...${JSON.stringify(values)})`;
    const { result, exceptionDetails } = await send("Runtime.evaluate", { expression, returnByValue: true, awaitPromise: true });
    if (exceptionDetails) throw new Error(result.description);
    return result.value;
  }

  async function waitFor(selector) {
    for (let tries = 0; !(await run(it => !!document.querySelector(it), selector)); tries++) {
      if (tries === 1200) throw new Error(`${selector} never appeared`);
      await sleep(50);
    }
  }

  // The pointer is never over the page, and the focus is taken away after each press.
  async function press(...names) {
    for (const name of names) {
      await run(name => [...document.querySelectorAll("button, [aria-label]")]
        .find(control => (control.getAttribute("aria-label") ?? control.textContent.trim()) === name)
        .dispatchEvent(new MouseEvent("click", { bubbles: true })), name);
      await settle();
      await run(() => document.activeElement.blur());
    }
  }

  const settle = () => run(async () => {
    await new Promise(requestAnimationFrame);
    await new Promise(requestAnimationFrame);
    for (const animation of document.getAnimations()) animation.finish();
  });

  const boxes = selector => run(it => [...document.querySelectorAll(it)].map(element => element.getBoundingClientRect().toJSON()), selector);

  // Where the page's words are drawn, or with `byLetter`, each of their characters.
  const words = (selector, byLetter = false) => run((selector, byLetter) => {
    const found = [];
    for (const node of [...document.querySelectorAll(selector)].flatMap(element => [...element.childNodes])) {
      if (node.nodeType !== Node.TEXT_NODE) continue;
      for (const { 0: text, index } of node.data.matchAll(byLetter ? /\S/g : /\S+/g)) {
        const range = new Range();
        range.setStart(node, index);
        range.setEnd(node, index + text.length);
        const box = range.getBoundingClientRect().toJSON();
        if (box.width > 0 && node.parentElement.checkVisibility()) found.push({ text, box });
      }
    }
    return found;
  }, selector, byLetter);

  async function picture() {
    await settle();
    const { data } = await send("Page.captureScreenshot", { optimizeForSpeed: true });
    return readPicture(Buffer.from(data, "base64"), scale);
  }

  await send("Emulation.setDeviceMetricsOverride", { width, height, deviceScaleFactor: scale, mobile: false });
  await send("Emulation.setEmulatedMedia", {
    features: [
      { name: "forced-colors", value: forced ? "active" : "none" },
      { name: "prefers-color-scheme", value: dark ? "dark" : "light" },
      { name: "prefers-reduced-motion", value: "reduce" },
    ],
  });
  await send("Page.navigate", { url });
  await waitFor(".notebook");
  return { run, waitFor, press, boxes, words, picture };
}
