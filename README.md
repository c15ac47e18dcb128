# Retention Cohort Triangle

Do newer users stay longer? This page groups the users of a made-up notes app, or those in your own activity log, by the week when they joined, and draws how many came back in each later week. It answers that question, and says whether each dip follows a cohort, an age or a calendar week.

- **Click or drag** in the triangle to select rows, columns or diagonals (↗). The charts follow. Shift adds to a selection, and Escape clears it.
- **Read "Month 1"** for how many of a cohort came back at all in their first month.
- **Switch what counts as returning,** or click a plan or a kind of first week to study only those people.
- **Wind the date back,** or replay it, to see what could have been known on each day.
- **Try another story,** and hold the findings against "What really happened".
- **Open a log** of your own, which gets everything that a story does.
- **See the counts** behind a selection's rate, and download them. The address keeps your choices, so it can be shared.

It's written in Stet, and has no server. Stet's pages are experimental, and this one has only been tried in Chromium.

    stet run --watch    # serves the page, with Node 22.15 or later
    stet prove          # proves the claims
    stet test           # runs the tests, some of which need Chromium
    stet test --scripts # also times logs of 500,000 rows in the built site
    stet release        # writes the site to site/dist

After a change to how logs are read, also run `stet build && SITE=site/tmp/site slow/huge_logs.mjs`, which takes a few minutes.

## Month 1

The column after "People" gives the percent of each cohort who returned in at least one of weeks 1 to 4 after joining. It follows what counts as returning, the chosen groups and the date, but not the selection. "Came on 3+ days" still means three days within one week. Point at a figure, tap it or reach it with the arrow keys to see its counts. It selects nothing.

A cohort has no figure until the Sunday of its week 4 is over, and until then it's left out of "All cohorts", since a figure from fewer weeks would count the unfinished ones as zero. So the figure for "All cohorts" can be below that row's week 1, 2 or 3, which take in newer cohorts too. A cohort with nobody in it shows "–" as soon as its week of joining is over.

These must always hold:

- A person counts once in a "Month 1" figure, however many of the four weeks they returned in.
- A cohort's "Month 1" figure is never below any of its cells for weeks 1 to 4.

## Unusual weeks

A dip's card sets cohorts against each other at the same age. To learn whether anyone changed, the page also follows the same cohorts from week to week, against the last ordinary week. It allows for age by cutting each cohort's earlier count by as much as the three cohorts before it lost between the same ages, in ordinary weeks. A clear rise or fall is one of 15% and three standard errors.

- **A week is blamed only if its cohorts fell,** by over a tenth in all, and in several of them or most.
- **A week hasn't fallen if it does as well as before,** age for age: within a tenth in all, and at most ages. It's enough to match the last ordinary week, one of the last three weeks that didn't fall, or the week before a step up that may have been good weeks.
- **Good weeks** begin with a clear rise, in which at least half of the cohorts are up on the week before, and last while returns are over a tenth up. Milder ones, of over a tenth, are recognized once returns drop back. They're never neighbors when a week is judged, so the weeks round them aren't dips. They stay in the answer. If they last over three weeks and outnumber the ordinary weeks before them, they're a rise for good, and are ordinary.
- **An outage begins** with a clear fall, in several cohorts or most. Each of its weeks is set against the weeks before and after the outage, however long it is, and has its own card.
- **It's over** in the first week when returns clearly rise from the week before, or are back within a tenth of the last ordinary week's, in the same cohorts or age for age. If they're still clearly down after a rise, another begins.
- **The limit of that rule** is that a log can't tell an outage from a change for good. If all cohorts fall together and never come back, every week since is blamed and left out of the answer, however many there are.

These must always hold:

- If no cohort's rate ever changes, no calendar week is blamed.
- If all cohorts are alike, and a log's first two weeks with rates are ordinary, one or two good weeks never get another week blamed.

## Cohorts that are too small

A log doesn't say who is a tester. So a cohort is too small to compare if it has fewer than 20 people, and under a tenth as many as the largest cohort that has a rate. With groups chosen, only their people count.

It takes no part in any dip, as evidence or as a neighbor, or in either half of the answer. The first cohort that's left is judged and worded as the first cohort. It keeps its cells, and counts in every other figure. A line beneath the cards says how many cohorts with people in them were left out, if any were. That counts only cohorts that have a rate, since the others aren't in the findings whatever their size.

This must always hold:

- What the people in a cohort that's too small do never changes a dip or the answer.

## Your own log

"Open a log" reads UTF-8 CSV, as a spreadsheet or a database exports it. "Example log" downloads the current story in this form, with everyone and every day.

    user,date,event,plan
    u1,2026-03-04,joined,Pro
    u1,2026-03-05,wrote,
    u1,2026-03-09T08:15:00Z,searched,

- **The form.** The headings include `user`, `date`, `event` and `plan`, in any order. Other columns, blank lines and spaces around values are ignored. Headings and events match in any case, and users and plans exactly. Any time after a date, following a space or T, is ignored.
- **People.** A `joined` row gives a user's cohort and plan for good, and plans on other rows are ignored. Their first week is the furthest of `wrote`, `imported` and `invited`, in that order, that they did by the Sunday of their joining week. Every row counts as opening the app that day, and `wrote` and `shared` also count as those.
- **Dates.** An export usually stops partway through a day, so the data ends the day before the log's latest date. The first cohort is the week of the earliest joining.
- **Rows left out.** A notice counts each under the first reason that fits: it's on the latest date, its user has no `joined` row, or it's dated before its user joined.
- **A log can be up to 250 MB,** or 250,000,000 bytes, and a larger file is refused unread. A smaller one is refused too if reading it uses up the browser's memory, as nine million people do.
- **A log is refused at its first faulty line** for a missing heading, broken quoting, the wrong number of values, an empty user or event, or an impossible date. So it is for a `joined` row with no plan, with a seventh plan, or whose date or plan differs from that user's earlier one.
- **Otherwise it's refused,** in this order, if nobody joined before the latest date, if a calendar week between the earliest joining and the latest date has no rows, or if it would have over 53 cohorts.
- **On the page,** it joins the list of stories, in place of any earlier log. Moving to or from it clears the selection and groups, and shows the last day. "Data through" gives the year too, as in "Sun, Apr 12, 2026". A log is never sent, stored or put in the address, so a reload forgets it.

Its limits are that time zones are ignored, nobody changes plan, and a stray date goes unnoticed if it's up to 13 days late, though it can make an unfinished week count as finished.

These must always hold:

- Reordering a log's rows, or repeating any, never changes a count of people, a rate or a finding.
- No week has a rate unless the log has a date after its Sunday.
- A refused log changes nothing but the message.
- Reading a log always ends with the log or a refusal.

## The rules, and what's proved

The proofs are about the counting and the analysis, in rules/ and log/, and cover only what's listed here. They don't promise that there's always a result: absurdly large numbers could overflow, and some conditions, such as having a cohort for each finished week, are checked as the page runs.

### A week that hasn't finished never counts as zero or enters an average

It's proved that:

- A cell has counts exactly when all seven days of its week are over. Any other cell adds neither people nor returns to a combined rate, and a count of nobody has no rate.
- A return is read from that one week of the person's activity, under each of the four definitions.
- Whoever joins or leaves in a week that hasn't finished, and whatever they do in it, the triangle is the same, for any group and definition. So is every rate, finding and answer that's made from it, and so is "Month 1". A person has one plan for good, so changing plans isn't covered.

The counts "so far" for the week under way are only tested. So is that the rates, findings and answer stay put as the date moves through that week.

### Combined rates come from summed whole counts of people

It's proved that:

- A group has exactly the people on its plan, with its kind of first week, or both. A cell holds its cohort's size and the number of them who returned, and combining cells adds up each of those.
- A selection adds up each of its finished cells, once, and no others. Rows add to rows, and likewise columns and diagonals, but a row and a column select only the cell where they cross.
- The "All cohorts" row adds up every cohort that has finished the age. The return curve adds up the selected cells at each age where they have anybody, and the headcount counts each of their cohorts once.
- "All cohorts at the same ages" adds up what the curve's people would do at each age's overall rate, to the nearest millionth of a person. A dip's two rates add up its cells' real counts and their usual ones.
- A rate is the returns divided by the people, to within a billionth of a point.

Rounding a rate for the screen is only tested. So are the two figures that views put together: "Share of people", and the rate shown when you point at a heading.

### Month 1

It's proved that:

- A cohort has counts exactly when the Sunday of its week 4 is over. They're its size, and the number of its people who returned in at least one of weeks 1 to 4, each counted once, with each week judged alone.
- A cohort that has those counts has all four of those cells. They're out of the same people, and none has more returns.
- "All cohorts" adds up the counts of those cohorts, and no others.

The "–" for an empty cohort whose week 4 isn't over is only tested. So is that a figure neither follows nor changes the selection.

### A dip is attributed to a calendar week only when several cohorts show it together

A line is a cohort, an age or a calendar week, and it's blamed when the page says that a dip follows it. Each cell is judged against its usual count, which comes from its neighbors on two sides, as "Where the brief was silent" describes. A cell is low if it's over a tenth below that count.

It's proved that:

- A blamed week has at least three different cohorts that are low in that same finished week. They're most of the cohorts that can be compared, and together all of those are at least 15% short. The same goes for the cells of a blamed cohort or age.
- No two cohorts account for a blamed week: whichever two are left out, the others are still 15% short together.
- In a blamed week, some cohort has fewer returns than it had in an earlier one. So if no cohort's rate ever changes, no calendar week is blamed.
- If all cohorts have the same rate at each age, except for better ones in one or two weeks after the first two with rates, no calendar week is blamed. That's for any cohort sizes and any effect of age, provided that no cohort after the first is empty or too small.
- A blamed line is judged on every cell that can be compared, once each, whether it's low or healthy. A finished cell is left out only if it has nobody in it, is in a cohort that's too small, is on another blamed line, or lacks the neighbors to be judged by.
- A cell's usual count is worked out as described, without the neighbors that are on other blamed lines or in the weeks that were found to be unusual. A cell is never low if its rate is as good as that of the remaining neighbors on either side.
- A dip that's not attributed is a finished cell on no blamed line, at least 25% short.

Finding the unusual weeks is only tested, on drawn outages, good weeks and steady falls. So is that a blamed week's cohorts fell by more than age explains. It's also only tested that good weeks leave no dip unattributed, and that they get no week blamed when there's chance in the returns, when more than two come in a row, or when nobody joins in some weeks. It's not proved that a blamed cohort or age really fell, only that it's below its usual counts, nor that a real dip is found. "Known limits" has some that are missed.

The standard errors and the first cohort's allowance are only tested. So is that the page finds what each story planted and no more, on four samples of each, counting everyone who opened the app.

### Do newer users stay longer?

The page splits the cohorts into an older and a newer half, and compares their rates at one age. It's proved that:

- Every cohort in the older half joined before every one in the newer half, and none counts twice. The halves have equally many, or the newer has one more.
- Between them they have every cohort that has finished the age, except where that cell has nobody, or is in a cohort that's too small, a blamed cohort, a blamed week or an unattributed dip. Each half's rate adds up its cells.
- It's too early exactly when the older half has fewer than two cohorts. Otherwise it's "No clear change" exactly when the gap between the two rates is under three standard errors. "Stay longer" always has the higher rate in the newer half, and "leave sooner" the lower.
- Any other gap is a Yes or a No if it's still three standard errors, in the same direction, without any one cohort, and otherwise it's a Perhaps. So no cohort's absence could level or reverse the rates of a Yes or a No.
- A Perhaps names a cohort of the two halves, and each rate without it adds up the whole counts of that half's other cohorts.
- It names the cohort whose absence weakens the answer most, in standard errors, to within a billionth. Of cohorts that tie exactly, it names the earliest.

The size of a standard error is only tested. It's not proved that a gap comes from the users themselves: a dip that was missed stays in the halves, so it can give a Yes or a No when all cohorts are alike.

### Small cohorts

It's proved that:

- Two triangles with the same date and cohort sizes, which differ only in who returned from cohorts that are too small, have the same dips and the same answer. A tester's row can still set a log's latest date, as anyone's can, and a tester's first week decides which group they're in.
- The cohorts that are said to be left out are just those that have a rate and are too small. The findings treat each as if nobody had joined in it, so it still takes up one of a side's three places.

Which cohort is the first is only tested.

### A log

Once a log's rows have been read from its text, it's proved that:

- Two logs with the same rows, in any order and any number of times, have the same dates, plans and people, down to each day's activity. So every count of people, rate and finding is the same. If one is refused for its dates, so is the other.
- No week has a rate unless the log has a date after its Sunday, on the log's last day or any earlier one. Nor does a cohort have a "Month 1" rate unless the log has a date after its week 4. Any row's date will do, so one that's up to 13 days too late can make an unfinished week count as finished.
- The data runs from the Monday of the earliest joining to the day before the latest date.
- Everyone who joined before the latest date is in their joining week's cohort, once, with their `joined` row's plan, and nobody else is. Their first week, and the later days on which they opened, wrote and shared, are just what their own rows say, leaving out those before they joined or on the latest date.
- It's refused for its dates exactly when nobody joined before the latest date, a week has no rows, or it would have over 53 cohorts.

Reading the text is only tested, including which lines are faulty. So are the reason given for a refusal, the counts of rows left out, and the example log. It's also only tested that the slider and a replay stop at the log's last day, that a refused log changes nothing but the message, and that reading always ends, which is tried on files of up to 600 MB. The build checks that no code uses the browser's storage or makes an HTTP request.

### The page

Nothing about what's drawn is proved, nor that the page hands your choices to these functions. Page tests read back the cells, "Month 1", rates, bars and lines, and compare them with a separate, plain count of the people.

## Where the brief was silent

- Weeks run from Monday to Sunday. The week of joining has no return rate. A week under way shows its count so far, but never a rate.
- A cohort that's partway through its first month has a hatched "Month 1", with no figure and no count so far.
- A rate over several ages counts a person once for each week, which the page calls person-weeks. "Share of people" counts them once, and its black ticks, which have a key, are the shares in all cohorts.
- Selected lines of one kind add up, and lines of different kinds narrow each other.
- A cell's usual count comes from the lower of its two sides: up to three cohorts each way at the same age or, when an age is being judged, the same cohort a week each way. A side adds up its finished cells that aren't on another blamed line or, when a week or a single cell is being judged, in another unusual week. If three or more such weeks in a row take up a whole side, it's the three cohorts beyond them. A cell with people in it can be compared if either side has anybody, or for an age, if both do. The usual count is rounded to whole people before it's added up.
- A line is blamed when at least three of its cells, and most of those compared, are low, and together they're 15% and three standard errors short. Cells that are 25% and 3.5 standard errors short, but on no blamed line, are reported as not attributed. The first cohort has only one side, so it has to be 20 points further short.
- A blamed first cohort's card sets it against "later cohorts", and says that this may be the start of a rise. A blamed week's sets it against "nearby cohorts at the same ages".
- A calendar week also has to be 15% and 1.5 standard errors short without any two of its cohorts.
- A line that's suspected and then cleared gives its cells back, and the rest are judged again. If that clears them all, the strongest that's a dip by itself is blamed.
- What age does is poorly known until there are six ordinary weeks, and the last two are in a row. Till then an outage of over three weeks has to begin with a fall of 35%, or end with a clear rise. One that begins in the third week that has rates also has to end. None begins earlier. Just after an ordinary week that rose by over a tenth, it has to be 35% below the one before that.
- Where no cohort shows what age does, an outage goes on while returns are over a tenth down as they stand, and good weeks go on until a clear fall. A rise that only makes up for a fall in the week before isn't a good week.
- Age for age, a week is only set against weeks that have a rate at one of its ages. It takes two of those to show a fall, or one of the first two with rates. Once the second is among the last three, the first isn't counted with them, since it shows only one cohort.
- A step up is one of over a tenth, age for age. The weeks since may have been good ones unless they only make up for a fall, outnumber the weeks before them, or are three or more and have risen by another tenth. If they may, an outage is also over when it's back within a tenth of the week before the step.
- If a week is below its neighbors only because its cohorts always are, a cell of it is reported as not attributed only if it's also a quarter below its own week before.
- So a dip has to stand out from its neighbors. A lasting drop at some age isn't called one, week 1 can't be blamed as an age, and within one plan or kind of first week a dip is often missed.
- Newer users "stay longer" when the newer half of the cohorts is three standard errors above the older half at one age, and "leave sooner" when it's as far below. Blamed cohorts, blamed weeks and unattributed dips are left out of that comparison.
- One cohort may not decide a Yes or a No. Each cohort of the two halves is left out in turn, with the others staying in their own halves. Unless the gap is still three standard errors in the same direction every time, the answer is "Perhaps".
- A Perhaps names the cohort whose absence leaves the fewest standard errors in its direction, and gives both rates without it. A reversed gap counts as fewer than none, and a tie, to within a billionth, goes to the earliest cohort. That cohort's dot has a ring in "Older and newer cohorts", and stays in its half's line.
- Two rates are estimates and not sums of real counts, so that they compare like ages. "All cohorts at the same ages" and a dip's usual rate both weigh other cells' rates by these cells' people. The help says so.
- Each row of a download ends with what it counts: `story`, `sample`, `returning`, `plan` and `first_week` in the address's words, with `all` where no group is chosen, and then `data_through`, the page's "Data through" day. For a log, `story` is the file's name, `sample` is empty, and `plan` is the log's name for it. A name that a spreadsheet would run as a formula, such as `=1+1`, gets a `'` before it.

For a log:

- A row whose values are all empty is a blank line, since that's how a spreadsheet exports one. Of two columns with the same heading, the first is read.
- Lines are numbered as in an editor, and a row of several lines goes by its first. The year 0000 is an impossible date. A file that isn't UTF-8 is refused, and so is a stray carriage return outside quotes.
- A row that's left out still keeps its week from being a hole. A repeated row that's left out is counted each time in the notice.
- Someone who joins on the latest date isn't counted, and their earlier rows are "dated before the user joined". Their plan counts toward the six, but isn't charted unless someone else has it.
- The year in "Data through" always has four digits.
- While a log is shown, "Example log" gives the story that was shown last, and a reload goes back to what's in the address.
- A triangle of over 19 cohorts scrolls under its headings. A log of 14 days or fewer is replayed from its first day.

## Known limits

An example that begins with `?` is the end of an address. REVIEWS.md has logs for several of the others.

- A log can't tell an outage from a change for good, so a fall in all cohorts that never ends is blamed week after week. So is the end of good weeks that were taken for ordinary: those that a log begins with, and those that outnumber the weeks before them.
- Age for age only clears a week that's within a tenth. So mild or early good weeks can still get the weeks after them blamed if each cohort is clearly worse than the last, or, rarely, by chance in cohorts of a few hundred.
- A week that's no worse than one of the last three isn't blamed. So a shallow outage can be missed if cohorts are improving fast, and an early one if the first cohorts were as bad.
- An outage is missed if it begins in the first two weeks that have rates. It can be missed straight after early good weeks, or where rates rise with age, which passes for good weeks. A long one can be missed if it's shallow, early and not over, or if the cohorts also change steadily, since its weeks are then set against distant cohorts.
- Soon after a rise for good, a week that only drops back to the old rates isn't a dip.
- A dip that's several ages or cohorts wide is missed, or only partly blamed, and what's missed stays in the answer.
- A week in which many cohorts fall isn't blamed unless they're most of them. Its card says "Only 18 cohorts fell sharply … That's too few to blame the week", without saying that it takes most.
- A cohort of 20 is compared like any other. As the only neighbor of a large one it can make a dip that's not attributed, and a few such cohorts can be a whole half of the answer.
- Within a small group, a week, a cohort or an age is occasionally blamed falsely, and its card is worded as firmly as any other. Chance gets a week blamed at `?story=false_alarm&sample=11&plan=team&start=wrote&days=84`, and one bad cell gets a cohort blamed at `?story=false_alarm&sample=8&plan=free&returning=wrote&days=84`. Stricter rules would miss real dips.
- The foot of a rise can pass for a dip in the first cohort, as at `?sample=4&plan=free&days=105`. Never blaming that cohort would miss a bad launch. Very good weeks can do the same to it in a young log, or leave a cell of it unattributed.
- A dip's usual rate is rounded to whole people in each cell, which moves it by a few points in a cohort of ten.
- A stray date can be up to 13 days late without being noticed. It can finish a week that has hardly begun, which is then blamed.
- With the date wound back into a cohort's week of joining, its "People" under a kind of first week uses steps that hadn't happened yet. That changes no rate.
- The page overflows a window 320 wide. With forced colors, a selected card's title is unreadable, and the bars of "Plan" and "First week" are gone.
- With hundreds of thousands of people, or dozens of dips, a change of date, group or definition can take a second or two, so a replay is slow.

## The code

In site/src, rules/ has the counting, the analysis and the claims, sample/ makes up the activity, and log/ reads an analyst's own, which it does in a worker, as Wasm. None of them has vars or views. Two files in rules/ are only for proofs: usual.stet defines a cell's usual count, and hindsight.stet states the first rule from end to end. state/ holds the choices and keeps the people private, and views/ draws the counts.

The page uses Stet's look, icons, dialogs, tooltips, shortcuts and file button, and extra/data_table for the list of counts. The triangle is a plain table: extra/data_table and its grid select whole records or rectangular blocks, and the triangle has ragged rows that are selected by column and diagonal too. The definitions of returning are a row of buttons and not widgets/tabs, because they change the whole page and not one panel. A log's notice and refusal aren't widgets/toasts, because they have to stay while the analyst reads the figures or mends the file, and would cover the charts. Nothing is sent, so there's no use for the queue in uploads.
