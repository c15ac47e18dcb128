# Retention Cohort Triangle

This page tells an app's analyst whether newer users stay longer. It groups people into *cohorts* by the week when they joined, and draws a triangle of how many came back in each later week. It also finds the dips in that triangle, and says what each one follows. You can try it on made-up stories about a notes app, or open your own activity log, which never leaves your browser.

## Using it

The page is written in Stet, and has no server. Stet's pages are experimental, and this one has only been tried in Chromium. With Node 22.15 or later, run this and open the address that it prints:

    stet run --watch

### With a story

The page opens on the story "A busy autumn", and its first card gives the *answer*:

> **Yes, they stay longer.** In their week 4, 44.0% of newer users opened the app, against 30.1% of older ones.

In the triangle below it, a row is a cohort, a column is an *age* in weeks since joining, and a diagonal (↗) is a calendar week. Each of these is a *line*. The page sets each cell against its *neighbors*, which are the nearby cells that show what's usual for it. If a line is clearly below its neighbors, it's *blamed*, and a card says that a dip follows it. This story has three such cards: "Sep 28 cohort", "Week 6 after joining" and "Week of Nov 23". A cell that's far too low, but is on no blamed line, is a dip that's *not attributed*.

- Click "What really happened" to hold those findings against what the story planted, and then try another story.
- Click a card, or click or drag in the triangle, to select lines. The charts follow. Shift adds to a selection, and Escape clears it.
- Switch what counts as returning, or click a plan or a kind of first week to study only that *group*.
- Read "Month 1" for how many of a cohort came back at all in their first month.
- Wind the date back, or replay it, to see what could have been known on each day.
- Click "See the counts" to check or download a selection's counts. The address keeps your choices, so you can share it.

### With your own log

Save this as march.csv, click "Open a log" and choose it.

    user,date,event,plan
    ann,2026-03-02,joined,Pro
    bo,2026-03-04,joined,Free
    ann,2026-03-10,wrote,
    cy,2026-03-11,joined,Free
    bo,2026-03-12T08:15:00Z,searched,
    ann,2026-03-17,shared,
    cy,2026-03-19,opened,
    bo,2026-03-23,opened,

The page says "march.csv has 3 people", and that it left out the one row on the latest date. The Mar 2 cohort has 100% in its week 1 and 50% in its week 2, and the Mar 9 cohort has 100% in its week 1. Together that's 80.0%, from "4 returns in 5 person-weeks". The answer is "Too early to say", since it takes four cohorts that have finished week 4.

For a log that's long enough, click "Example log" while "A busy autumn" is shown, and open the file that it downloads. You get that story's answer and its three dips.

## What's proved, and what's only tested

The proofs cover the counting and the analysis, as far as this section says. They don't promise that there's always a result: absurdly large numbers could overflow, and some conditions, such as having a cohort for each finished week, are checked as the page runs. The rules that they speak of are in the sections after this one.

**Unfinished weeks.** It's proved that a cell has counts exactly when all seven days of its week are over, and that a return is read from that week alone. Whoever joins or leaves in a week that hasn't finished, and whatever they do in it, no rate, finding or answer changes, for any group and any definition of returning. Changing plans isn't covered. The counts "so far" are only tested, and so is that the figures stay put as the date moves through a week.

**Rates.** It's proved that a group has just the right people, and that a cell holds its cohort's size and how many returned. A selection, "All cohorts", the return curve and a dip's two rates add up just the cells that they should, once each, and a selection's number of people counts each cohort once. "All cohorts at the same ages" is right to a millionth of a person at each age. A rate is right to a billionth of a point, and a count of nobody has none. Rounding for the screen is only tested, as are "Share of people" and the rate shown when you point at a heading.

**Month 1.** It's proved that a cohort has counts exactly when its week 4 is over, that they're the right ones and never below those four cells, and that "All cohorts" adds up just those cohorts. The "–" for an empty cohort is only tested, and so is that a figure has nothing to do with the selection.

**Dips.** It's proved that:

- A blamed line has enough low cells and is enough percent short, and a blamed week's cells are different cohorts, which are still that short without any two. A dip that's not attributed is a finished cell on no blamed line, and is enough percent short too.
- A blamed line is judged on every cell that can be compared, once each, whether it's low or healthy. Each usual count is as the rules give it, for whichever weeks were found to be unusual. A cell is never low if its rate is as good as that of the remaining neighbors on either side.
- In a blamed week, some cohort has fewer returns than it had in an earlier one. So cohorts whose rates never change get no week blamed.
- One or two good weeks, after the first two with rates, get no week blamed if all cohorts otherwise have the same rate at each age. That's for any sizes and any effect of age, provided that no cohort after the first is empty or too small.

The standard errors, and which cohort is the first and how much further it has to fall, are only tested. So is finding the unusual weeks, and that a blamed week's cohorts fell by more than age explains. It's also only tested that good weeks leave no dip unattributed, and that they get no week blamed when there's chance in the returns, when more than two come in a row, or when nobody joins in some weeks. It's not proved that a blamed cohort or age really fell, only that it's below its usual counts, nor that a real dip is found. Tests check that the page finds what each story planted and no more, on four samples of each, counting everyone who opened the app.

**The answer.** It's proved that the two halves have just the right cohorts and counts, and that the answer, and the cohort and rates that a Perhaps names, follow the rules. So the answer never points against the two rates beside it, and no cohort's absence could level or reverse a Yes or a No. The size of a standard error is only tested. It's not proved that a gap comes from the users themselves, and "Known limits" has cases where it doesn't.

**Small cohorts.** It's proved that the page leaves out just the cohorts that are too small, and that who returned from them changes no dip and no answer. A tester's row can still set a log's latest date, and a tester's first week decides which group they're in.

**A log.** Once its rows have been read from the text, it's proved that their order and any repeats change no count of people, rate or finding. The log's dates, and each person's cohort, plan, first week and activity, are just what the rows say. No week has a rate, and no cohort a "Month 1", unless some row has a later date, even a stray one. A log is refused for its dates exactly when the rules say so.

Reading the text is only tested, including which lines are faulty. So are the reason for a refusal, the counts of rows left out, the example log, and that the slider and a replay stop at the log's last day. It's also only tested that a refusal changes nothing else, and that reading always ends, which is tried on files of up to 600 MB. The build checks that no code uses the browser's storage or makes an HTTP request.

**The page.** Nothing about what's drawn is proved, nor that the page hands your choices to the proved functions. Page tests read back the cells, "Month 1", rates, bars and lines, and compare them with a separate, plain count of the people.

## Rules that must always hold

1. A week that hasn't finished never counts as zero or enters an average. In a log, no week has a rate unless there's a date after its Sunday.
2. Combined rates come from summed whole counts of people.
3. A person counts once in a "Month 1" figure, however many of the four weeks they returned in. A cohort's figure is never below any of its cells for weeks 1 to 4.
4. A dip is attributed to a calendar week only when several cohorts show it together.
5. If no cohort's rate ever changes, no calendar week is blamed.
6. If all cohorts are alike, and a log's first two weeks with rates are ordinary, one or two good weeks never get another week blamed.
7. What the people in a cohort that's too small do never changes a dip or the answer.
8. Reordering a log's rows, or repeating any, never changes a count of people, a rate or a finding.
9. Reading a log always ends with the log or a refusal, and a refusal changes nothing but the message.

## The other rules

### Counting

- Weeks run from Monday to Sunday. The week of joining has no return rate, and a week under way shows only its count so far.
- Selected lines of one kind add up, and lines of different kinds narrow each other, so a row and a column select the cell where they cross.
- A rate over several ages counts a person once for each week, which the page calls person-weeks. "Share of people" counts them once, and its black ticks, which have a key, are the shares in all cohorts.
- "All cohorts at the same ages" and a dip's usual rate are estimates, so that they compare like ages. Both weigh other cells' rates by these cells' people, and the help says so.
- Each row of a download ends with what it counts. `story`, `sample`, `returning`, `plan` and `first_week` are in the address's words, with `all` where no group is chosen, and `data_through` is the page's "Data through" day. For a log, `story` is the file's name, `sample` is empty, and `plan` is the log's name for it. A name that a spreadsheet would run as a formula, such as `=1+1`, gets a `'` before it.

### Month 1

This column, after "People", gives the percent of a cohort who returned in at least one of weeks 1 to 4. Each week is judged alone, so "Came on 3+ days" still means three days within one week. It follows what counts as returning, the chosen groups and the date, but not the selection. Pointing at a figure, tapping it or reaching it with the arrow keys shows its counts, and selects nothing.

Until the Sunday of its week 4 is over, a cohort's place is hatched, with no figure and no count so far, and it's left out of "All cohorts". So that row's "Month 1" can be below its week 1, 2 or 3, which take in newer cohorts too. A cohort with nobody in it shows "–" as soon as its week of joining is over.

### Cohorts that are too small

A log doesn't say who is a tester. So a cohort is too small to compare if it has fewer than 20 people, and under a tenth as many as the largest cohort that has a rate. With groups chosen, only their people count.

The dips and the answer treat such a cohort as if nobody had joined in it, and the earliest that's left is the *first cohort*. It keeps its cells, and counts in every other figure. A line beneath the cards says how many cohorts were left out, if any were, counting only those that have a rate.

### Dips

- **A cell has neighbors on two sides.** A side is the three cohorts before or after it, at the same age, even if some of them are empty. When an age is being judged, it's the same cohort a week before or after.
- **A side adds up its finished cells,** except those on another blamed line. When a week or a single cell is being judged, it also leaves out other good weeks, and other weeks of an outage that lasted two or more. If three or more weeks in a row are left out and take up a whole side, it's the three cohorts beyond them.
- **A cell can be compared** if it has people in it, is on no other blamed line, and either side has anybody. For an age, both must.
- **Its usual count** is what its people would do at the rate of its lower side, rounded to whole people. It's *low* if it's over a tenth below that.
- **A line is blamed** when at least three of its cells, and most of those compared, are low, and together those compared are 15% and three standard errors short.
- **A calendar week needs more.** It has to have fallen, as "Unusual weeks" explains, and to be 15% and 1.5 standard errors short without any two of its cohorts.
- **A line that's suspected and then cleared** gives its cells back, and the rest are judged again. If that clears them all, the strongest that's a dip by itself is blamed.
- **A dip that's not attributed** is a cell on no blamed line that's 25% and 3.5 standard errors short. If its week would be blamed but that it hasn't fallen, the cell also has to be 25% and three standard errors below its own week before.
- **The first cohort** has only one side, so it has to be 35% short to be blamed, and a cell of it 45% short. Its card sets it against "later cohorts", and says that this may be the start of a rise. A week's card sets it against "nearby cohorts at the same ages".

### Unusual weeks

Neighbors are other people, so they can't show that anyone changed. For that, the page goes through the calendar weeks in order, and finds the falls, the outages and the good weeks. Any week in neither an outage nor clearly good weeks is *ordinary*, beginning with the first that has rates. It compares two weeks in two ways:

- **In the same cohorts,** it sets a week against the last ordinary one. It allows for age by cutting each cohort's earlier count by as much as the three cohorts before it lost between the same ages, in ordinary weeks. Where no cohort shows what age does, it takes the counts as they stand. A *clear* rise or fall is one of 15% and three standard errors, and a *deep* fall is a clear one of 35%.
- **Age for age,** it sets each cell against the cell of the same age in an earlier week. One week *does as well as* another if it's within a tenth in all, and at most of the ages that have a rate in both.

Each rule below names its function in site/src/rules/spells.stet.

- **A week has fallen** (`course_of`) if it's down, can be judged, and matches no earlier week. So has every week of an outage.
- **It's down** (`is_down`) if the same cohorts are over a tenth down in all, and so are three of them or most. Where no cohort shows what age does, a week that clearly rose from the week before isn't down.
- **Its recent weeks** (`recent_weeks`) are the last three that have a rate at one of its ages. Once the second week with rates is among them, the first isn't, since it shows only one cohort.
- **It can be judged** (`can_be_judged`) if it has two recent weeks, or one that's among the first two with rates.
- **It matches an earlier week** (`matched_week`) if it does as well as a recent week that didn't fall, the last ordinary week that shares an age with it, or the week before a step up.
- **A step up** (`weeks_before_steps_up`) is a rise of over a tenth, age for age, from one ordinary week to the next. It counts only while the weeks since may have been good ones. They weren't if they only make up for a fall, outnumber the weeks before them, or are three or more and have risen by another tenth.
- **An outage begins** (`outage_begins`) in a fallen week whose fall is clear, allowing for age, and never before the third week with rates. Just after an ordinary week that rose by over a tenth, it has to be a deep fall from the one before that. However long it lasts, each of its weeks is set against those before and after it, and can have its own card.
- **An outage is over** (`outage_is_over`) in the first week when returns clearly rise from the week before, or the same cohorts are no longer down. It's also over in a week that does as well as the last ordinary one, or the one before a step up. If returns are still clearly down after a rise, another begins.
- **An outage is believed** (`outage_is_believed`) if it lasts up to three weeks, begins with a deep fall or ends with a clear rise. Any other has to follow six ordinary weeks, the last two in a row, since until then it's poorly known what age does. One that hasn't ended needs three ordinary weeks before it in any case.
- **Good weeks begin** (`good_weeks_begin`) with a clear rise, in which at least half of the cohorts are up on the week before. A rise that only makes up for a fall in the last ordinary week doesn't count. If that was the second week with rates, only a deep fall is taken for one.
- **Good weeks are over** (`good_weeks_are_over`) when returns are no longer over a tenth up. Where no cohort shows what age does, that also takes a clear fall from the week before.
- **A rise for good** (`is_rise_for_good`) is good weeks that last over three weeks and outnumber the ordinary weeks before them. Its weeks are ordinary.
- **Mild good weeks** (`mild_good_weeks`) are recognized when a week that's down matches an earlier one. They're the ordinary weeks since then that were over a tenth better, age for age. They stop being neighbors, but still count as ordinary in these rules.

### The answer

- The page takes the cohorts that have finished one age, and splits them into an older half and a newer one, which gets any odd cohort. It leaves out each cell that has nobody, or is in a blamed cohort, a blamed week or a dip that's not attributed.
- It's "Too early to say" if the older half has fewer than two cohorts. Otherwise it's "No clear change" if the halves' rates are under three standard errors apart.
- One cohort may not decide a Yes or a No. Each is left out in turn, with the others staying in their own halves. If the gap is still three standard errors in the same direction every time, newer users "stay longer" or "leave sooner", and otherwise the answer is "Perhaps".
- A Perhaps names the cohort whose absence leaves the fewest standard errors in its direction, and gives both rates without it. A reversed gap counts as fewer than none, and a tie, to within a billionth, goes to the earliest cohort. That cohort's dot has a ring in "Older and newer cohorts", and stays in its half's line.

### Logs

- **A log is UTF-8 CSV** whose headings include `user`, `date`, `event` and `plan`, in any order. Of two columns with one heading, the first is read. Other columns, blank lines, rows of empty values and spaces around values are ignored, and so is any time after a date, following a space or T. Headings and events match in any case, and users and plans exactly.
- **A `joined` row** gives a user's cohort and plan for good, and plans on other rows are ignored. Their first week is the furthest of `wrote`, `imported` and `invited`, in that order, that they did by the Sunday of their joining week. Every row counts as opening the app that day, and `wrote` and `shared` also count as those.
- **The data runs** from the Monday of the earliest joining to the day before the latest date, since an export usually stops partway through a day.
- **A row is left out** if it's on the latest date, its user has no `joined` row, or it's dated before its user joined. A notice counts it under the first reason that fits, once for each time that it's repeated. Someone who joins on the latest date isn't counted, and their earlier rows are "dated before the user joined". Their plan counts toward the limit of six, but isn't charted unless someone else has it.
- **A file is refused** unread if it's over 250 MB, or 250,000,000 bytes. It's also refused if it isn't UTF-8, or if reading it uses up the browser's memory, as nine million people do.
- **A log is refused at its first faulty line** for a missing heading, broken quoting, a stray carriage return outside quotes, the wrong number of values, an empty user or event, or an impossible date, such as one in the year 0000. So it is for a `joined` row with no plan, with a seventh plan, or whose date or plan differs from that user's earlier one. Lines are numbered as in an editor, and a row of several lines goes by its first.
- **Otherwise it's refused,** in this order, if nobody joined before the latest date, if a calendar week between the earliest joining and the latest date has no rows, or if it would have over 53 cohorts. A row that's left out still fills its week.
- **An opened log** gets everything that a story does, and joins the list of stories in place of any earlier log. Moving to or from it clears the selection and groups, and shows the last day. "Data through" gives a year of four digits too, as in "Sun, Apr 12, 2026". A triangle of over 19 cohorts scrolls under its headings, and a log of 14 days or fewer is replayed from its first day.
- **A log is never sent, stored or put in the address,** so a reload goes back to the story that's in the address.
- **"Example log"** downloads the story that was shown last, with everyone and every day.

## Known limits

An example that begins with `?` is the end of an address. In the others, a cohort of 1,000 joins each week and 40% of it return in every later week, except as the example says.

### The answer can mislead

- Good weeks stay in the answer, so they can give a Yes or a No when all cohorts are alike. With 10 cohorts, 60% in the last two calendar weeks gives "Yes, they stay longer", and 60% in the fifth and sixth gives "No, they leave sooner". A dip that's missed stays in the answer too.
- A cohort of 20 is compared like any other, so a few of them can be a whole half. Eight such cohorts at 50% can hide a steady fall in the 12 after them, from 50% to 28%.

### Some dips are missed

- A dip has to stand out from its neighbors. So a lasting drop at some age isn't called one, week 1 can't be blamed as an age, and within one plan or kind of first week a dip is often missed.
- A dip that's several ages or cohorts wide is missed, or only partly blamed. A fall to 10% at age 4 is blamed, but the same fall at ages 4 and 5 gives "None found". If the 9th to 13th of 24 cohorts are at 10%, only the middle one is blamed, and the answer is No.
- A week in which many cohorts fall isn't blamed unless they're most of them. If the newest 5 of its 11 fall to 10%, its card says "Only 5 cohorts fell sharply … That's too few to blame the week", without saying that it takes most.
- A week that's no worse than one of the last three isn't blamed. So a shallow outage can be missed if cohorts are improving fast, and an early one if the first cohorts were as bad.
- An outage is missed if it begins in the first two weeks that have rates. It can be missed straight after early good weeks, or where rates rise with age, which passes for good weeks. A long one can be missed if it's shallow, early and not over, or if the cohorts also change steadily, since its weeks are then set against distant cohorts.
- Soon after a rise for good, a week that only drops back to the old rates isn't a dip.

### Some dips are false

- A log can't tell an outage from a change for good. If all cohorts fall together and never come back, every week since is blamed and left out of the answer. So are the weeks after good ones that were taken for ordinary: those that a log begins with, and those that outnumber the weeks before them.
- Age for age only clears a week that's within a tenth. So mild or early good weeks can still get the weeks after them blamed if each cohort is clearly worse than the last, or, rarely, by chance in cohorts of a few hundred.
- Within a small group, a week, a cohort or an age is occasionally blamed falsely, and its card is worded as firmly as any other. Chance gets a week blamed at `?story=false_alarm&sample=11&plan=team&start=wrote&days=84`, and one bad cell gets a cohort blamed at `?story=false_alarm&sample=8&plan=free&returning=wrote&days=84`. Stricter rules would miss real dips.
- The foot of a rise can pass for a dip in the first cohort, as at `?sample=4&plan=free&days=105`. Never blaming that cohort would miss a bad launch. Very good weeks can do the same to it in a young log, or leave a cell of it unattributed.
- A cohort of 20 can be the only neighbor of a large one. If the first of 12 cohorts is 20 people who always return, the second gets a dip that's not attributed, with "40.0% against 100.0%".
- A stray date can be up to 13 days late without being noticed, and finish a week that has hardly begun. If a log ends on Monday, Mar 16, 2026, one more row dated Mar 29 gets the week of Mar 16 blamed, with "0.0% returned".

### Other limits

- Time zones are ignored, and nobody changes plan.
- A dip's usual rate is rounded to whole people in each cell, which moves it by a few points in a cohort of ten.
- With the date wound back into a cohort's week of joining, its "People" under a kind of first week uses steps that hadn't happened yet. Someone who joins on Monday and invites a friend on Sunday is under "Invited a friend" on Tuesday. That changes no rate.
- The page overflows a window 320 wide. With forced colors, a selected card's title is unreadable, and the bars of "Plan" and "First week" are gone.
- With hundreds of thousands of people, or dozens of dips, a change of date, group or definition can take a second or two, so a replay is slow.

## The code

    stet prove          # proves the claims
    stet test           # runs the tests, some of which need Chromium
    stet test --scripts # also times logs of 500,000 rows in the built site
    stet release        # writes the site to site/dist

After a change to how logs are read, also run `stet build && SITE=site/tmp/site slow/huge_logs.mjs`, which takes a few minutes.

In site/src, rules/ has the counting, the analysis and the claims, sample/ makes up the activity, and log/ reads an analyst's own, which it does in a worker, as Wasm. None of them has vars or views. state/ holds the choices and keeps the people private, and views/ draws the counts.

To follow how dips are found, start at `diagnose` in rules/dips.stet. It calls blame.stet to search for the blamed lines, and strays.stet for the dips that aren't attributed. Both ask judge.stet, which gets the cells from evidence.stet and the unusual weeks from spells.stet. The margins are in thresholds.stet.

Three files in rules/ are only for proofs: usual.stet defines a cell's usual count, hindsight.stet proves that unfinished weeks change nothing, and guarantees.stet proves what the findings never do. Spec functions, and the slow models in by_hand.tests, digest.tests and trend.tests, repeat the code on purpose, so that one slip can't change both.

The page uses Stet's look, icons, dialogs, tooltips, shortcuts and file button, and extra/data_table for the list of counts. The triangle is a plain table: extra/data_table and its grid select whole records or rectangular blocks, and the triangle has ragged rows that are selected by column and diagonal too. The definitions of returning are a row of buttons and not widgets/tabs, because they change the whole page and not one panel. A log's notice and refusal aren't widgets/toasts, because they have to stay while the analyst reads the figures or mends the file, and would cover the charts. Nothing is sent, so there's no use for the queue in uploads.
