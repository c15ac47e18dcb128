import { open } from "node:fs/promises";

// Writes a log of 53 cohorts, which each have `people` and return at 40%.
export async function writeYearOf(people, path) {
  const dates = Array.from({ length: 54 }, (_, week) => new Date(Date.UTC(2026, 0, 5 + 7 * week)).toISOString().slice(0, 10));
  const file = await open(path, "w");
  await file.write(`user,date,event,plan\n0-0,${dates[53]},opened,\n`);
  for (let cohort = 0; cohort < 53; cohort++) {
    let rows = "";
    for (let user = 0; user < people; user++) {
      rows += `${cohort}-${user},${dates[cohort]},joined,Pro\n`;
      if (100 * user >= 40 * people) continue;
      for (const date of dates.slice(cohort + 1, 53)) rows += `${cohort}-${user},${date},opened,\n`;
    }
    await file.write(rows);
  }
  await file.close();
}
