// Keeps the page's address in step with what's chosen.
import router
import ../bookmark { Bookmark }
import ./picking
import ./study

live current = Bookmark {
  story: study.story,
  seed: study.seed,
  returning: study.returning,
  audience: study.audience,
  days: study.days,
  trend_age: study.trend_age,
  selection: picking.settled,
}

pub fn saved() -> Bookmark { Bookmark.from_query(name => router.query(name) else "") }

task save {
  restart on @current

  // Browsers limit how often an address may change, so this waits for a slider to come to rest.
  await sleep(300ms)
  if @current != saved() { router.replace(@current.address()) }
}
