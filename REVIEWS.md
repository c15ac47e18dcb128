# Reviews

## 2027-01-08, at a181ec5

I tried the built site in Chromium, and found four bugs. The first three are in the findings, and none of them breaks a claim.

These showed nothing wrong:

- The cells and "Month 1" of 40 random logs against a separate count, with varied definitions, plans and dates, and the ticket's figures for april.csv.
- Logs that were empty, cut short, doubled, quoted inside another, in UTF-16, with odd line ends or names, or from the years 1 and 9999. Reopening a mended file, and opening one during a replay or while another is being read.
- Logs of about 500,000 rows, with 53 cohorts or 250,000 people, which opened in under four seconds. In 80 random logs with no dip, of 1 to 50 people a cohort, nothing was blamed.
- Clicks, drags, edited addresses, a reload, both downloads, the example log opened again, and windows 390 and 1440 wide.

The logs below come from `python3 make.py WEEKS PEOPLE 'PERCENT' > log.csv`, where make.py is this. PERCENT is how many of cohort `c` return in calendar week `w`, both counted from 0, which is Jan 5, 2026.

    import sys, datetime
    weeks, people = int(sys.argv[1]), int(sys.argv[2])
    day = lambda week: datetime.date(2026, 1, 5) + datetime.timedelta(weeks=week)
    print(f"user,date,event,plan\n0-0,{day(weeks)},opened,")
    for c in range(weeks):
        for u in range(people):
            print(f"{c}-{u},{day(c)},joined,Pro")
            for w in range(c + 1, weeks):
                if 100 * u < people * eval(sys.argv[3]): print(f"{c}-{u},{day(w)},opened,")

### Bugs, worst first

**1. After one good week, the ordinary weeks are blamed as dips.**

- Input: `10 100 '60 if w == 6 else 30'`. Every cell is 30%, except for 60% in the week of Feb 16, as after a mailing to all users.
- Right answer: no dip. No cell is below the 30% that every cohort had before, and SPEC.md blames a week only when several cohorts show a dip together.
- The page: three cards of "Dip follows a calendar week", for Feb 23, Mar 2 and Mar 9. The last says "6 of 6 cohorts compared fell together: 30.0% returned, against 60.0%", though every cohort was at 30% in the two weeks before as well. A fourth card says that a cohort "fell sharply" in the week of Feb 9, when none had moved. The blamed weeks are left out of the answer, which becomes "Too early to say".
- With random returns, 400 people a cohort, and a week 1.8 times as good third from the end, a week was blamed in 10 logs of 10. Without the good week, it was in none of 10.

**2. A four-week outage is reported as newer users staying longer, or leaving sooner.**

- Input: `24 500 '10 if 10 <= w <= 13 else 40'`. All cohorts are alike, at 40%, and all fall to 10% in the four weeks from Mar 16.
- Right answer: "No clear change", with those four weeks blamed. The page gives just that for a three-week outage, and the help says that dips are left out "so that they don't pass for a trend".
- The page: "Yes, they stay longer", with 40.0% against 33.3%. The week of Mar 16 has no card. That of Apr 6 says "Only 3 cohorts fell sharply … That's too few to blame the week", though all 13 are at 10%.
- If the outage is still going on, as in `20 100 '10 if w >= 16 else 40'`, three weeks are blamed through May 17, with "No clear change". One more bad week turns that into "Dips: None found" and "No, they leave sooner".

**3. A steady fall from cohort to cohort is blamed on the latest calendar week.**

- Input: `14 1000 '60 * 0.9 ** c'`. Each cohort is a tenth worse than the one before, and keeps exactly the same rate in every week.
- Right answer: "No, they leave sooner", and no blamed week, since no cohort's rate ever changes.
- The page: that answer, but also "Dip follows a calendar week" for Apr 6, with "11 of 12 cohorts compared fell together: 32.3% returned, against 39.2%".

**4. With the date wound back, "People" uses first-week steps that haven't happened yet.** This is minor, and changes no rate.

- Input: this log, wound back to Tue, Mar 3, with "Invited a friend" clicked.

      user,date,event,plan
      u1,2026-03-02,joined,Pro
      u1,2026-03-08,invited,
      u1,2026-03-09,opened,

- Right answer: "0+" for Mar 2, and "1+" under "Only looked". README.md says that winding back shows what could have been known on each day, and the page gives those figures for a log that ends on Mar 4.
- The page: "1+" under "Invited a friend", five days before the invitation, and "0+" under "Only looked".

### For the owner to decide

README.md names each of these gaps, but they could mislead an analyst.

- **Should one stray date be able to finish a week?** README.md says that a date "only a few days too late" goes unnoticed, but it can be 13 days. `10 100 40` ends on Monday, Mar 16. Add `ghost,2026-03-29,opened,`, whose user never joined, and the week of Mar 16 is counted from its one day, and blamed: "9 of 9 cohorts compared fell together: 0.0% returned". The notice says only that the row was left out.
- **Should a dip that's several ages or cohorts wide be missed?** `20 100 '10 if w - c in (4, 5) else 40'` gives "None found", though the same dip in week 4 alone is blamed. With five bad cohorts, in `24 1000 '10 if 8 <= c <= 12 else 40'`, only the middle one is blamed, and the answer is "No, they leave sooner", though the newest cohorts are as good as the oldest.
- **Should a small group's findings carry a warning?** Both false alarms under "Known limits" still happen, and their cards are worded as firmly as any other.

## 2027-01-08, at 9341b67

I tried the built site in Chromium where the review above hadn't, and found four more bugs. None breaks a claim. That review's bugs are still open, since the code hasn't changed.

These showed nothing wrong:

- The findings of 90 mysteries against "What really happened". Those of 35 samples of the other stories, under each definition and at each week's end from the fourth, where nothing was blamed that wasn't planted.
- The selection's rate and each figure of "Plan" and "First week" against a separate count, for 150 mixes of lines and groups in 25 random logs.
- Arrow keys, taps, Escape in a dialog, sorting a list of 780 counts, dark mode, three other time zones and languages, and whether anything covers a cell at 17 window sizes.
- Byte order marks, tabs around quotes, malformed dates, faults after a row of several lines, and names such as `__proto__` and `<b>x</b>`. Logs of up to 9 million rows.

The logs below come from the make.py above, changed so that PEOPLE can depend on the cohort `c` too:

    import sys, datetime
    weeks = int(sys.argv[1])
    day = lambda week: datetime.date(2026, 1, 5) + datetime.timedelta(weeks=week)
    print(f"user,date,event,plan\n0-0,{day(weeks)},opened,")
    for c in range(weeks):
        people = eval(sys.argv[2])
        percents = [eval(sys.argv[3], {"c": c, "w": w}) for w in range(weeks)]
        for u in range(people):
            print(f"{c}-{u},{day(c)},joined,Pro")
            for w in range(c + 1, weeks):
                if 100 * u < people * percents[w]: print(f"{c}-{u},{day(w)},opened,")

### Bugs, worst first

The first two are in logs that have tiny cohorts beside large ones, as with testers before a launch. No group is chosen, so "Known limits" doesn't cover them.

**1. One test account, or a few, can hide a dip of thousands of people and change the answer.**

- Input: `13 '1000 if c else 1' '0 if c == 0 else 10 if c < 3 else 40'`. One person joins a week before the launch, and never returns. The next two cohorts of 1,000 are at 10%, and all the rest at 40%.
- Right answer: both bad cohorts blamed, and "No clear change". The page gives just that without the one person, in `12 1000 '10 if c < 2 else 40'`, and one in 12,001 is no evidence against it.
- The page: "Dips: None found", and "Yes, they stay longer", with 40.0% against 20.0%.
- An outage is hidden too. In `16 '1 if c < 6 else 1000' '0 if c < 6 else 10 if w == 12 else 40'`, all six cohorts of 1,000 that had joined fall from 40% to 10% in the week of Mar 30. The card says "Only 5 cohorts fell sharply … That's too few to blame the week". Without the six testers, in `10 1000 '10 if w == 6 else 40'`, the week is blamed.
- With random returns of 30% for everyone, a week at a quarter of that was missed in 10 logs of 30 that began with eight weeks of two people. Without those weeks, it was missed in none of 30.

**2. A healthy cohort is reported as a dip against the rate of a handful of people.**

- Input: `12 '1000 if c else 1' '40 if c else 100'`. A founder comes every week, and every cohort of 1,000 is at 40% in every week.
- Right answer: no dip. Nobody's rate ever changes, and one person coming back is well within chance at 40%. README.md asks for 3.5 standard errors.
- The page: "Dip not attributed" for the week of Mar 23, with "Only 1 cohort fell sharply, to 40.0% against 100.0%". It doesn't say that the 100.0% is one person.
- A cohort can be blamed outright. `12 '2000 if c == 6 else 2' '40 if c == 6 else 50'` blames Feb 16, with "40.0% returned, against 50.0% in nearby cohorts", where that 50.0% is at most three people out of six. The help says that a blamed line is short "by more than chance would explain".
- With random returns of 30% for everyone, a dip was reported in 8 logs of 30 that began with four weeks of five people, and then had 1,000 a week. It was in all 30 that had 1,000 every fourth week and three in the others. With equal cohorts of 10, 500 or 1,000, it was in none of 90.

**3. A log that's too large is "Reading…" for good.**

- Input: `53 20000 40`, which is 12 million rows and 324 MB. A year of 250,000 people, in 10 million rows and 524 MB, does the same. `53 15000 40` opens.
- Right answer: it opens, or it's refused with a reason. README.md and the help give no limit on size.
- The page: within 20 seconds it says only "Something went wrong.", and the console has "Aborted: stopped: Memory". "Reading log.csv…" was still spinning after a minute, and can't be dismissed. The earlier log is kept, and another can be opened.

**4. Parts of the page are unreadable in a narrow window or in high contrast.** These are minor.

- In a window 320 wide, the page should fit, as the ticket asks for a phone. It's 351 wide, and "Shared" is cut off until you scroll sideways. It fits at 360.
- With forced colors on, as in Windows' high contrast, open `?lines=week-12`. The selected card should still name its dip, but "Week of Nov 23" is white on pale pink. The bars of "Plan" and "First week" are gone too, though their figures stay.

### For the owner to decide

Both follow README.md's rules, but could mislead an analyst.

- **Should a half be able to hold almost nobody?** In `20 '1000 if c >= 8 else 2' '50 if c < 8 else 50 - 2 * (c - 8)'`, the older half is 16 testers, and every launched cohort that has a week 4 is in the newer one. A steady fall gets "No clear change", with 43.0% against 50.0%, and the card gives no counts. Without the testers, in `12 1000 '50 - 2 * c'`, it's "No, they leave sooner".
- **Should a week be blamed when many cohorts fall in it, but not most?** In `40 500 '10 if w == 36 and c >= 18 else 40'`, the newer half of the cohorts all fall in one week, as after a bad build. The card says "Only 18 cohorts fell sharply … That's too few to blame the week", without saying that it takes most of them. SPEC.md asks only for several.
