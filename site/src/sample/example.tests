import ../log/digest { digest }
import ../log/parse { parse_log }
import ../rules/audience { Audience }
import ../rules/grid { Spot }
import ../rules/people { FirstWeek, Returning }
import ../rules/so_far
import ../rules/triangle { Triangle }
import ./simulate { history_of }
import ./stories { Story }

test "an example reads back with its story's counts, for every group and definition" {
  var story = history_of(Story.busy.plot(1), 1)
  for edit cohort in story.cohorts { cohort.truncate(60) }
  log = digest(parse_log(example_log(story)))
  expect log.history.first_monday == story.first_monday and log.history.days == 129
  expect log.left_out.never_joined == 0 and log.left_out.before_joining == 0
  for plan in story.plans {
    for first_week in FirstWeek.all {
      audience = Audience { plan, first_week }
      (written, read_back) = (audience.among(story.cohorts), audience.among(log.history.cohorts))
      expect so_far.joined(read_back, 18, 129) == so_far.joined(written, 18, 129)
      for returning in Returning.all {
        expect Triangle(read_back, returning, 129) == Triangle(written, returning, 129)
        under_way = Spot { cohort: 16, age: 2 }
        expect so_far.returned(read_back, under_way, returning, 129)
          == so_far.returned(written, under_way, returning, 129)
      }
    }
  }
}
