// The card that says whether newer users stay longer, in the made-up stories.
import test_tabs { open_tab }
import ../by_hand { Census, census_of }
import ../read_back { answer_card, expect_answer }

with test_tabs

fn answer_at(query: Str) -> List<Text> { answer_card(open_tab("/?{query}")) }

test "the answer compares the two halves at week 4, without the bad cohort or the bad week" {
  (tab, census) = (open_tab("/"), census_of())
  older = census.rate((cohort, age) => age == 4 and cohort <= 6 and cohort != 4)
  newer = census.rate((cohort, age) => age == 4 and cohort > 6 and cohort != 8)
  expect_answer(tab, "Yes, they stay longer", newer, older)
  tab.type("Story", "A slow slide")
  expect tab.is_visible("No, they leave sooner")
  tab.type("Story", "Calm waters")
  expect tab.is_visible("No clear change") and tab.is_visible("None found")
}

test "a giveaway cohort that wasn't blamed can't make the answer a No" {
  expect answer_at("story=busy&sample=15&returning=shared&start=browsed&days=63&age=4") == [
    "Perhaps they leave sooner",
    "In their week 4, 3.0% of newer users shared a note, against 5.6% of older ones. "
      + "Without the Sep 28 cohort it's 4.1% against 5.6%, which isn't enough to say so.",
  ]

  census =
    Census { ..census_of(seed: 15), returning: :shared }.only(one => one.first_week == :browsed)
  expect census.count((cohort, age) => age == 4 and cohort is 2 | 3) == (27, 655)
  expect census.count((cohort, age) => age == 4 and cohort is 0 | 1) == (45, 810)
}

test "a Perhaps can name an older cohort" {
  expect answer_at("story=calm&sample=3&returning=wrote&days=119&age=8") == [
    "Perhaps they stay longer",
    "In their week 8, 32.6% of newer users wrote a note, against 29.1% of older ones. "
      + "Without the Sep 14 cohort it's 32.6% against 29.9%, which isn't enough to say so.",
  ]
}

test "leaving out one of a half's two cohorts doesn't make it too early" {
  expect answer_at("story=slide&sample=8&returning=regular&plan=free&start=browsed&days=42&age=2")
    == [
      "Perhaps they stay longer",
      "In their week 2, 23.7% of newer users came on three or more days, against 12.0% of older ones. "
        + "Without the Sep 21 cohort it's 20.2% against 12.0%, which isn't enough to say so.",
    ]
}

test "an answer that no one cohort decides has no second sentence" {
  (story, title, newer, older) = each(
    ("busy", "Yes, they stay longer", "44.0%", "30.1%"),
    ("slide", "No, they leave sooner", "44.5%", "49.3%"),
    ("calm", "No clear change", "43.0%", "42.2%"),
  )
  expect_answer(open_tab("/?story={story}&sample=1"), title, newer, older)
}
