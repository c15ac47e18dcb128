#!/usr/bin/env node
// Opens logs of 500,000 rows in the built site, by the real clock, which page tests don't have.
import assert from "node:assert/strict";
import { spawn } from "node:child_process";
import { once } from "node:events";
import { mkdtemp, readFile, rm, writeFile } from "node:fs/promises";
import { createServer } from "node:http";
import { tmpdir } from "node:os";
import { extname, join } from "node:path";

// It has 53 cohorts and six plans, and its rows are in no order.
function makeLog({ users, hasDips }) {
  let seed = 1;
  const below = (limit) => (seed = (seed * 48271) % 2147483647) % limit;
  const dates = Array.from({ length: 372 }, (_, day) => new Date(Date.UTC(2025, 0, 6 + day, 9)).toISOString());
  const row = (user, day, event) => `person-${user}@example.com,${dates[day]},${event},Plan ${user % 6},"é, ""x"""\r\n`;
  const joined = Array.from({ length: users }, () => below(371));
  const rows = [row(0, 371, "opened"), ...joined.map((day, user) => row(user, day, "joined"))];
  while (rows.length < 500_000) {
    const [user, day] = [below(users), below(371)];
    const isKeptAway = hasDips && day % 14 < 7 && below(3) > 0;
    if (day < joined[user] || isKeptAway) continue;
    rows.push(row(user, day, ["opened", "wrote", "imported", "invited", "shared"][below(5)]));
  }
  for (let at = 1; at < rows.length; at++) {
    const other = below(at + 1);
    [rows[at], rows[other]] = [rows[other], rows[at]];
  }
  return "user,date,event,plan,note\r\n" + rows.join("");
}

// These two run in the page.
async function findInput() {
  while (!document.querySelector("input[type=file]")) await new Promise(requestAnimationFrame);
  return document.querySelector("input[type=file]");
}

async function watchOpening() {
  let framesWithSign = 0;
  while (!document.querySelector("#notice, #refusal")) {
    if (document.querySelector("#reading")) framesWithSign++;
    await new Promise(requestAnimationFrame);
  }
  await new Promise(requestAnimationFrame);
  return {
    framesWithSign,
    message: document.querySelector("#log-messages").textContent,
    cells: document.querySelectorAll(".cell.rate").length,
    months: document.querySelectorAll(".month-figure:not(:empty)").length,
    dips: document.querySelectorAll(".finding.axis-week").length,
  };
}

const types = { ".html": "text/html", ".js": "text/javascript", ".css": "text/css", ".svg": "image/svg+xml" };
const server = createServer(async (request, response) => {
  const path = join(process.env.SITE, request.url === "/" ? "index.html" : request.url);
  const body = await readFile(path).catch(() => null);
  response.writeHead(body ? 200 : 404, { "content-type": types[extname(path)] ?? "text/plain" }).end(body);
});
await once(server.listen(0, "127.0.0.1"), "listening");

const folder = await mkdtemp(join(tmpdir(), "large-log-"));

// Chromium's own sandbox won't start for root.
const browser = spawn(
  process.env.CHROME_PATH ?? "chromium",
  ["--headless", "--remote-debugging-pipe", "--disable-background-networking", `--user-data-dir=${folder}`]
    .concat(process.getuid() === 0 ? ["--no-sandbox"] : []),
  { stdio: ["ignore", "ignore", "ignore", "pipe", "pipe"], timeout: 240_000 },
);

const waiting = new Map();
let unread = "";
let lastId = 0;
browser.stdio[4].setEncoding("utf8").on("data", (text) => {
  const messages = (unread + text).split("\0");
  unread = messages.pop();
  for (const message of messages.map((each) => JSON.parse(each))) waiting.get(message.id ?? message.method)?.(message);
});
const reply = (key) => new Promise((resolve) => waiting.set(key, resolve));

async function send(method, params, sessionId) {
  browser.stdio[3].write(JSON.stringify({ id: ++lastId, method, params, sessionId }) + "\0");
  const { result, error } = await reply(lastId);
  assert.equal(error ?? result.exceptionDetails, undefined);
  return result;
}

async function openInNewTab(file) {
  const { targetId } = await send("Target.createTarget", { url: "about:blank" });
  const { sessionId } = await send("Target.attachToTarget", { targetId, flatten: true });
  const run = async (code, returnByValue) =>
    (await send("Runtime.evaluate", { expression: `(${code})()`, awaitPromise: true, returnByValue }, sessionId)).result;
  await send("Page.enable", {}, sessionId);
  const loaded = reply("Page.loadEventFired");
  await send("Page.navigate", { url: `http://127.0.0.1:${server.address().port}/` }, sessionId);
  await loaded;
  const { objectId } = await run(findInput, false);

  const start = performance.now();
  await send("DOM.setFileInputFiles", { objectId, files: [file] }, sessionId);
  const seen = (await run(watchOpening, true)).value;
  const seconds = (performance.now() - start) / 1000;
  await send("Target.closeTarget", { targetId });
  return { ...seen, seconds };
}

try {
  // The second has a dip in every other week, and the third as many people as its rows allow.
  for (const kind of [{ users: 25_000 }, { users: 25_000, hasDips: true }, { users: 499_999 }]) {
    const file = join(folder, "large.csv");
    await writeFile(file, makeLog(kind));

    // Other work on the machine only ever adds time, so the better of two runs is the page's own.
    const runs = [await openInNewTab(file), await openInNewTab(file)];
    for (const seen of runs) {
      console.log(`${kind.users} people and ${seen.dips} dips opened in ${seen.seconds.toFixed(1)} s`);
      assert.match(seen.message, new RegExp(`has ${kind.users.toLocaleString("en-US")} people. 1 row was left out`));
      assert.equal(seen.cells, (52 * 53) / 2);
      assert.equal(seen.months, 1 + 49, "all cohorts and each one that has finished week 4 have a Month 1");
      assert.equal(seen.dips, kind.hasDips ? 25 : 0);
      assert.ok(seen.framesWithSign > 1, "the page shows that it's reading");
    }
    assert.ok(Math.min(...runs.map((seen) => seen.seconds)) < 10, "the log opens within ten seconds");
  }
} finally {
  server.close();
  browser.kill();
  await once(browser, "close");
  await rm(folder, { recursive: true, force: true, maxRetries: 10 });
}
