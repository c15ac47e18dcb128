#!/usr/bin/env node
// Whatever a huge file holds, reading it ends with the log or a refusal. This takes minutes and
// gigabytes, so the gate doesn't run it:  stet build && SITE=site/tmp/site slow/huge_logs.mjs
import assert from "node:assert/strict";
import { open, stat } from "node:fs/promises";
import { join } from "node:path";
import { close, folder, openInNewTab } from "../test/support/built_site.mjs";
import { writeYearOf } from "../test/support/year_of.mjs";

const path = join(folder, "huge.csv");

// A small log that opens, and then as many pieces as fit in `megabytes`.
async function writePadded(megabytes, piece) {
  const file = await open(path, "w");
  let text = "user,date,event,plan\na,2026-01-05,joined,P\na,2026-01-12,x,\n";
  for (let index = 0, size = text.length; size + piece(index).length <= megabytes * 1e6; index++) {
    size += piece(index).length;
    text += piece(index);
    if (text.length < 1e6) continue;
    await file.write(text);
    text = "";
  }
  await file.write(text);
  await file.close();
}

async function read(kind) {
  const seen = await openInNewTab(path);
  const megabytes = Math.round((await stat(path)).size / 1e6);
  console.log(`${megabytes} MB of ${kind}, after ${seen.seconds.toFixed(0)} s: ${seen.message.slice(0, 140)}`);
  assert.match(seen.message, /^huge.csv (has [\d,]+ (people|person)\. |wasn't opened\. )/);
  assert.ok(!seen.hasCrashed, "there's no other message");
  if (seen.message.includes("wasn't opened")) assert.match(seen.answer, /44.0% of newer users/, "the story stays");
  return seen;
}

const pieces = {
  "the shortest rows": () => "a,2026-01-05,x,\n",
  "people who only join": (index) => `${index.toString(36)},2026-01-05,joined,P\n`,
  "long names": (index) => `${String(index).padStart(500, "u")},2026-01-05,joined,P\n`,
  "blank lines": () => "\n".repeat(100),
  "one row's commas": () => ",".repeat(100),
};

try {
  await writeYearOf(15_000, path);
  assert.match((await read("a year's activity")).message, /has 795,000 people/);
  for (const [kind, piece] of Object.entries(pieces)) {
    for (const megabytes of [100, 250, 600]) {
      await writePadded(megabytes, piece);
      await read(kind);
    }
  }
} finally {
  await close();
}
