// Serves the built site that's in SITE, and opens logs in it with Chromium.
import assert from "node:assert/strict";
import { spawn } from "node:child_process";
import { once } from "node:events";
import { mkdtemp, readFile, rm } from "node:fs/promises";
import { createServer } from "node:http";
import { tmpdir } from "node:os";
import { extname, join } from "node:path";

// These two run in the page.
async function findInput() {
  while (!document.querySelector("input[type=file]")) await new Promise(requestAnimationFrame);
  return document.querySelector("input[type=file]");
}

async function watchOpening() {
  const deadline = performance.now() + 90_000;
  let framesWithSign = 0;
  while (!document.querySelector("#notice, #refusal") && performance.now() < deadline) {
    if (document.querySelector("#reading")) framesWithSign++;
    await new Promise(requestAnimationFrame);
  }
  await new Promise(requestAnimationFrame);
  return {
    framesWithSign,
    message: document.querySelector("#log-messages").textContent,
    answer: document.querySelector("#answer").textContent,
    hasCrashed: document.body.textContent.includes("Something went wrong"),
    cells: document.querySelectorAll(".cell.rate").length,
    months: document.querySelectorAll(".month-figure:not(:empty)").length,
    dips: document.querySelectorAll(".finding.axis-week").length,
  };
}

const types = { ".html": "text/html", ".js": "text/javascript", ".css": "text/css", ".svg": "image/svg+xml" };
const server = createServer(async (request, response) => {
  const path = join(process.env.SITE, request.url === "/" ? "index.html" : request.url);
  const body = await readFile(path).catch(() => null);
  response.writeHead(body ? 200 : 404, { "content-type": types[extname(path)] ?? "text/plain" }).end(body);
});
await once(server.listen(0, "127.0.0.1"), "listening");

export const folder = await mkdtemp(join(tmpdir(), "large-log-"));

// Chromium's own sandbox won't start for root.
const browser = spawn(
  process.env.CHROME_PATH ?? "chromium",
  ["--headless", "--remote-debugging-pipe", "--disable-background-networking", `--user-data-dir=${folder}`]
    .concat(process.getuid() === 0 ? ["--no-sandbox"] : []),
  { stdio: ["ignore", "ignore", "ignore", "pipe", "pipe"], timeout: 900_000 },
);

const waiting = new Map();
let unread = "";
let lastId = 0;
browser.stdio[4].setEncoding("utf8").on("data", (text) => {
  const messages = (unread + text).split("\0");
  unread = messages.pop();
  for (const message of messages.map((each) => JSON.parse(each))) waiting.get(message.id ?? message.method)?.(message);
});
const reply = (key) => new Promise((resolve) => waiting.set(key, resolve));

async function send(method, params, sessionId) {
  browser.stdio[3].write(JSON.stringify({ id: ++lastId, method, params, sessionId }) + "\0");
  const { result, error } = await reply(lastId);
  assert.equal(error ?? result.exceptionDetails, undefined);
  return result;
}

export async function openInNewTab(file) {
  const { targetId } = await send("Target.createTarget", { url: "about:blank" });
  const { sessionId } = await send("Target.attachToTarget", { targetId, flatten: true });
  const run = async (code, returnByValue) =>
    (await send("Runtime.evaluate", { expression: `(${code})()`, awaitPromise: true, returnByValue }, sessionId)).result;
  await send("Page.enable", {}, sessionId);
  const loaded = reply("Page.loadEventFired");
  await send("Page.navigate", { url: `http://127.0.0.1:${server.address().port}/` }, sessionId);
  await loaded;
  const { objectId } = await run(findInput, false);

  const start = performance.now();
  await send("DOM.setFileInputFiles", { objectId, files: [file] }, sessionId);
  const seen = (await run(watchOpening, true)).value;
  const seconds = (performance.now() - start) / 1000;
  await send("Target.closeTarget", { targetId });
  return { ...seen, seconds };
}

export async function close() {
  server.close();
  browser.kill();
  await once(browser, "close");
  await rm(folder, { recursive: true, force: true, maxRetries: 10 });
}
