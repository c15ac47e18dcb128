#!/usr/bin/env node
// Opens logs of 500,000 rows in the built site, by the real clock, which page tests don't have.
// Then it tries one of 324 MB.
import assert from "node:assert/strict";
import { writeFile } from "node:fs/promises";
import { join } from "node:path";
import { close, folder, openInNewTab } from "./support/built_site.mjs";
import { writeYearOf } from "./support/year_of.mjs";

// It has 53 cohorts and six plans, and its rows are in no order.
function makeLog({ users, hasDips }) {
  let seed = 1;
  const below = (limit) => (seed = (seed * 48271) % 2147483647) % limit;
  const dates = Array.from({ length: 372 }, (_, day) => new Date(Date.UTC(2025, 0, 6 + day, 9)).toISOString());
  const row = (user, day, event) => `person-${user}@example.com,${dates[day]},${event},Plan ${user % 6},"é, ""x"""\r\n`;
  const joined = Array.from({ length: users }, () => below(371));
  const rows = [row(0, 371, "opened"), ...joined.map((day, user) => row(user, day, "joined"))];
  while (rows.length < 500_000) {
    const [user, day] = [below(users), below(371)];
    const isKeptAway = hasDips && day % 14 < 7 && below(3) > 0;
    if (day < joined[user] || isKeptAway) continue;
    rows.push(row(user, day, ["opened", "wrote", "imported", "invited", "shared"][below(5)]));
  }
  for (let at = 1; at < rows.length; at++) {
    const other = below(at + 1);
    [rows[at], rows[other]] = [rows[other], rows[at]];
  }
  return "user,date,event,plan,note\r\n" + rows.join("");
}

try {
  // The second has a dip in every other week, and the third as many people as its rows allow.
  for (const kind of [{ users: 25_000 }, { users: 25_000, hasDips: true }, { users: 499_999 }]) {
    const file = join(folder, "large.csv");
    await writeFile(file, makeLog(kind));

    // Other work on the machine only ever adds time, so the better of two runs is the page's own.
    const runs = [await openInNewTab(file), await openInNewTab(file)];
    for (const seen of runs) {
      console.log(`${kind.users} people and ${seen.dips} dips opened in ${seen.seconds.toFixed(1)} s`);
      assert.match(seen.message, new RegExp(`has ${kind.users.toLocaleString("en-US")} people. 1 row was left out`));
      assert.equal(seen.cells, (52 * 53) / 2);
      assert.equal(seen.months, 1 + 49, "all cohorts and each one that has finished week 4 have a Month 1");
      assert.equal(seen.dips, kind.hasDips ? 25 : 0);
      assert.ok(seen.framesWithSign > 1, "the page shows that it's reading");
    }
    assert.ok(Math.min(...runs.map((seen) => seen.seconds)) < 10, "the log opens within ten seconds");
  }

  const huge = join(folder, "huge.csv");
  await writeYearOf(20_000, huge);
  const seen = await openInNewTab(huge);
  assert.equal(seen.message, "huge.csv wasn't opened. It's too large. A log can be up to 250 MB.");
  assert.match(seen.answer, /44.0% of newer users/, "the story is still shown");
} finally {
  await close();
}
