// Keeps the page's address in step with what's chosen.
import router
import ../bookmark { Bookmark }
import ./picking
import ./study

// Nothing about a log goes in the address.
live current = if study.shown_log is none { bookmark_story() } else { none }

fn bookmark_story() -> Bookmark {
  Bookmark {
    story: study.story,
    seed: study.seed,
    returning: study.returning,
    audience: study.audience,
    days: study.days,
    trend_age: study.trend_age,
    selection: picking.settled,
  }
}

pub fn saved() -> Bookmark { Bookmark.from_query(name => router.query(name) else "") }

task save {
  run while @current is not none and @current != saved()

  // Browsers limit how often an address may change, so changes are saved in batches.
  loop {
    await sleep(400ms)
    if @current is some(current) { router.replace(current.address()) }
  }
}
