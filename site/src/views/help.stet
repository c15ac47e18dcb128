import icons { Icon }
import widgets/dialog { Dialog }
import widgets/shortcuts
import ../log/digest { most_cohorts }
import ../log/rows { most_plans }
import ../rules/small_cohorts { enough_people }
import ../rules/thresholds { line_margin, several }
import ../state/keys
import ../state/reading { most_megabytes }

pub view Help() {
  var is_open = false

  <button class="icon" aria-label="How it works" data-tip="How it works" on.click={@is_open = true}>
    <Icon name={icons.info}/>
  </button>
  if @is_open {
    <Dialog class="roomy" aria-labelledby="help-title" on.close={@is_open = false}>
      <h2 id="help-title" tabindex="-1" autofocus>"How it works"</h2>
      <Method/>
      <LogForm/>
      <h3>"Selecting"</h3>
      <p>
        "Click a cell or a heading, or drag across several. Hold Shift to add more. Lines of one "
        "kind add up, and different kinds narrow each other. The arrow keys and Enter work too."
      </p>
      <shortcuts.Sheet commands={keys.commands}/>
      <footer><button class="primary" on.click={@is_open = false}>"Close"</button></footer>
    </Dialog>
  }
}

view Method() {
  <h3>"Counting"</h3>
  <p>
    "A cohort is the people who joined in one week, Monday to Sunday. A cell is the percent of "
    "them who returned in a later week, and it has no rate until that Sunday is over. To combine "
    "cells, the page adds up their people first, and divides last."
  </p>
  <h3>"Month 1"</h3>
  <p>
    "This is the percent of a cohort who returned in at least one of weeks 1 to 4 after joining. "
    "Each person counts once, and “Came on 3+ days” still means three days within one week. A "
    "cohort has no figure until its week 4 is over, and until then it's left out of the figure "
    "for “All cohorts”. A selection doesn't change it."
  </p>
  <h3>"Dips"</h3>
  <p>
    "A cell is low if it's over a tenth below its neighbors on each side. A cohort, an age or a "
    "week is blamed only if at least {several} of its cells, and most of them, are low, and "
    "together they fall {line_margin.percent}% short and by more than chance would explain. A "
    "week must still be that short without any two of its cohorts. A cell where two dips cross "
    "counts for neither, so a dip's own rate can differ from its whole line's."
  </p>
  <p>
    "A week is blamed only if its cohorts fell below their own ordinary rates, allowing for age. "
    "It isn't a dip if they do as well, age for age, as cohorts did in the ordinary weeks before "
    "it, to within a tenth. Unusually good weeks aren't used as its neighbors, but those that a log "
    "begins with, or that outnumber the weeks before them, may pass for ordinary."
  </p>
  <p>
    "A sharp fall in the same cohorts begins an outage, whose weeks are set against those before "
    "and after it. It's over in the first week when returns clearly rise, or are back within a "
    "tenth of what they were, allowing for age. So a fall for good is blamed week after week."
  </p>
  <h3>"Cohorts that are too small"</h3>
  <p>
    "A cohort is too small to compare if it has fewer than {enough_people} people, and under a tenth "
    "as many as the largest cohort that has a rate. With groups chosen, only their people count. It "
    "takes no part in any dip, as evidence or as a neighbor, or in either half of the answer. It "
    "keeps its cells, and counts in every other figure."
  </p>
  <h3>"Two estimated rates"</h3>
  <p>
    "“All cohorts at the same ages” is an estimate, not a count. It takes all cohorts' rate at each "
    "selected age, and weighs it by the selection's people at that age."
  </p>
  <p>
    "A dip's usual rate, which follows “against” on its card, is an estimate too. Each cell's people "
    "get the rate of its lower side: up to three earlier or later cohorts at the same age or, for "
    "an age, the same cohort a week before or after. That's rounded to whole people in each cell, "
    "and then added up."
  </p>
  <h3>"Newer and older users"</h3>
  <p>
    "The cohorts that have finished the same age are split into two halves. Blamed cohorts, "
    "blamed weeks and unattributed dips are left out, so that they don't pass for a trend."
  </p>
  <p>
    "A Yes or a No needs a gap of three standard errors, which chance seldom gives, and the gap "
    "must still be that clear without any one cohort. If a clear gap rests on one, the answer is "
    "Perhaps, and names the cohort whose absence weakens it most."
  </p>
}

view LogForm() {
  <h3>"Your own log"</h3>
  <p>
    "“Open a log” reads UTF-8 CSV whose headings include user, date, event and plan, in any order. "
    "It's never sent or stored. “Example log” downloads a story in this form."
  </p>
  <pre>"user,date,event,plan\nu1,2026-03-04,joined,Pro\nu1,2026-03-09 08:15,wrote,"</pre>
  <p>
    "Other columns, blank lines, spaces around values, and any time after a date, following a space "
    "or T, are ignored. Headings and events match in any case, and users and plans exactly."
  </p>
  <p>
    "A “joined” row gives a user's cohort and plan for good. Their first week is the furthest of "
    "“wrote”, “imported” and “invited” that they did by that Sunday. Every row counts as opening "
    "the app, and “wrote” and “shared” also count as those."
  </p>
  <p>
    "The latest date is left out, since an export usually stops partway through a day. So is a "
    "row whose user never joined, or joined later. A log can have up to {most_plans} plans and "
    "{most_cohorts} cohorts, and needs a row in every week from the earliest joining on. Its file "
    "can be up to {most_megabytes} MB."
  </p>
}
