# Retention Cohort Triangle

Do newer users stay longer? This page groups the users of a made-up notes app by the week when they joined, and draws how many came back in each later week. It answers that question, and says whether each dip follows a cohort, an age or a calendar week.

- **Click or drag** in the triangle to select rows, columns or diagonals (↗). The charts follow. Shift adds to a selection, and Escape clears it.
- **Switch what counts as returning,** or click a plan or a kind of first week to study only those people.
- **Wind the date back,** or replay it, to see what could have been known on each day.
- **Try another story,** and hold the findings against "What really happened".
- **See the counts** behind a selection's rate, and download them. The address keeps your choices, so it can be shared.

It's written in Stet, and has no server. Stet's pages are experimental, and this one has only been tried in Chromium.

    stet run --watch    # serves the page, with Node 22.15 or later
    stet prove          # proves the claims
    stet test           # runs the tests, some of which need Chromium
    stet release        # writes the site to site/dist

## The rules, and what's proved

The proofs cover calls that return. They don't rule out an overflow on absurdly large numbers.

**A week that hasn't finished never counts as zero or enters an average.** It's proved that a cell has counts exactly when all seven days of its week are over, that any other cell adds nothing to either side of a combined rate, and that a count of nobody has no rate. So if everyone came back in every finished week, no choice of cells shows anyone as lost. It's also proved that older and newer cohorts are compared on finished weeks of one age.

**Combined rates come from summed whole counts of people.** It's proved that a cell holds its cohort's size and the number of them who returned, and that combining cells adds up each of those. What counts as a return, which cells and people a selection takes in, and the last division are only tested.

**A dip is attributed to a calendar week only when several cohorts show it together.** It's proved that a blamed week has at least three different cohorts that are each over a tenth below their usual count in that same finished week, and that they're most of the cohorts in its evidence. It's also proved that a cell on one blamed line is never evidence for another. Working out the usual count, gathering every cell that can be compared, and finding the dips that are really there are only tested.

Nothing about what's drawn is proved. Page tests read back the cells, rates, bars and lines, and compare them with a separate, plain count of the people. Other tests check that the analysis finds what each story planted and no more, on four samples of each.

## Where the brief was silent

- Weeks run from Monday to Sunday. The week of joining has no return rate. A week under way shows its count so far, but never a rate.
- A rate over several ages counts a person once for each week, which the page calls person-weeks. "Share of people" counts them once.
- Selected lines of one kind add up, and lines of different kinds narrow each other.
- A cell's usual count comes from the lower of its two sides: up to three cohorts each way at the same age or, when an age is being judged, the same cohort a week each way. It's rounded to whole people before it's added up, and so is "All cohorts at the same ages".
- A line is blamed when at least three of its cells, and most of those compared, are low, and together they're 15% and three standard errors short. Cells that are 25% and 3.5 standard errors short, but on no blamed line, are reported as not attributed. The first cohort has only one side, so it has to be 20 points further short.
- So a dip has to stand out from its neighbors. A lasting drop at some age isn't called one, week 1 can't be blamed as an age, and a dip among few people may be missed.
- Newer users "stay longer" when the newer half of the cohorts is three standard errors above the older half at one age. Blamed cohorts, blamed weeks and unattributed dips are left out of that comparison.

## The code

In site/src, rules/ has the counting, the analysis and the claims, and sample/ makes up the activity. Neither has vars or views. state/ holds the choices, and views/ draws them.

The page uses Stet's look, icons, dialogs, tooltips and shortcuts, and extra/data_table for the list of counts. The triangle is a plain table: extra/data_table and its grid select whole records or rectangular blocks, and the triangle has ragged rows that are selected by column and diagonal too. The definitions of returning are a row of buttons and not widgets/tabs, because they change the whole page and not one panel.
