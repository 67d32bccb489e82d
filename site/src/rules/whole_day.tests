// What the equations choose, even on a day for which the planner would take a greedy way. How near
// a plan comes to the best is in planner.tests.
import ./drafts
import ./planner { thrifty_plan }
import ./sketching { busy_hours, chain, river, wanted_at }
import ./valley { Valley }

fn plan_as_a_whole(valley: Valley, demand: [Int], hours_to_spend: Size) -> List<Day> {
  draft = drafts.spending(:as_a_whole, valley, thrifty_plan(valley, demand), demand, hours_to_spend)
  drafts.book(valley, draft else panic("the search gave up"))
}

test "today solved as a whole still serves the greatest need, and leaves no hour dark for it" {
  demand = wanted_at([(1, 30), (2, 100), (3, 100), (4, 100)])
  day = plan_as_a_whole(river(12), demand, 5)[0]
  expect [1, 2, 3, 4].map(hour => day[hour].release.turbine) == [0, 4, 4, 4]
}

test "today solved as a whole draws on the fuller lake, and leaves tomorrow the rest" {
  days = plan_as_a_whole(chain([(0, 20), (25, 90)]), wanted_at([(1, 100), (19, 900)]), 2)
  expect busy_hours(days[0]) == [19] and busy_hours(days[25]) == [1, 19]
}
