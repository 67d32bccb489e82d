// Games that are played on the page, where the searches run as Wasm.
import test_tabs { BrowserTab, becomes_true, css }
import ../game/playing { body }
import ../looking {
  build_eight_dams, dig_three_tunnels, drag_on_map, number_in, open_world, point_on_map, read_key,
  read_row, read_trial, run_until,
}

with test_tabs

test "the first game in README.md runs as shown" {
  set_time_limit(480s)
  tab = open_world(is_paused: true)
  expect tab.texts(css("time")) == ["Day 1, 16:00"] and read_key(tab) == [0, 0, 2854]
  point_on_map(tab, body(16))
  expect tab.texts(css(".advice")) == [
    "Click to build Shoulder Dam, 16 hours from the sea. The plan would be 0 MWh short, against 2,854 now.",
  ]
  tab.pointer_down()
  tab.pointer_up()
  expect tab.texts(css(".dam h2")) == ["Shoulder Dam"] and read_key(tab) == [0, 0, 0]
  tab.press("escape")
  expect tab.count(css(".dam")) == 0

  tab.press("f")
  cheer = "The same water, five times! The first gold parcel has reached the sea."
  expect becomes_true(11s, () => tab.has_text(css(".toasts"), cheer))
  expect tab.texts(css("time")) == ["Day 2, 19:00"]
}

// The MWh that the bars from 01:00 to 23:00 are short, while the clock shows midnight.
fn read_short_today(tab: BrowserTab) -> F64 {
  peak = number_in(tab.texts(css(".people strong"))[0]) / 50
  (demand, supply) = (tab.bounding_boxes(css(".demand")), tab.bounding_boxes(css(".supply")))
  short = List.filled_by(23, k => max(demand[k + 1].height - supply[k + 1].height, 0.0)).sum()
  (short / demand[19].height * F64(peak)).round()
}

test "with a tunnel from Belly, spending leaves Day 3 within 150 MWh of the 60 that can be had" {
  set_time_limit(480s)
  tab = open_world(is_paused: true)
  drag_on_map(tab, body(22), body(20))
  run_until(tab, "Day 3, 00:00")
  tab.press("s")
  expect read_short_today(tab) <= 60.0 + 150.0
  expect tab.count(css(".releases .short")) == 0
}

// Builds all that it can, spends every day, and stops at Day 17, 00:00 with the switch off.
fn open_large_towns() -> BrowserTab {
  tab = open_world(is_paused: true)
  build_eight_dams(tab)
  dig_three_tunnels(tab)
  for day in 2..=17 {
    tab.press("s")
    run_until(tab, "Day {day}, 00:00")
  }

  tab
}

test "with large towns, two days of spending show in the key, the dock and the day book" {
  set_time_limit(1800s)
  tab = open_large_towns()
  expect read_key(tab) == [0, 364, 9653]
  tab.press("s")
  expect read_key(tab) == [0, 1662, 1255]
  run_until(tab, "Day 18, 00:00")
  expect read_key(tab) == [84, 1888, 18_979]
  tab.press("s")
  expect read_key(tab) == [84, 6889, 2612]
  run_until(tab, "Day 19, 00:00")
  expect tab.texts(css(".ledger dd")) == ["643", "1,006", "14,982"]
  tab.press("d")
  expect read_row(tab, 1) == [
    "Day 18", "250,000", "89%", "no change", "84", "4,677", "2,021", "73", "0", "654", "1,064",
    "-410",
  ]
}

// `stet profile` on this test shows how long each of its steps takes in Chromium.
test "with large towns, a tunnel gives the figure that was shown, and the switch the same plan" {
  set_time_limit(1800s)
  tab = open_large_towns()
  expect read_key(tab) == [0, 364, 9653]
  tab.press("s")
  key = read_key(tab)
  expect read_short_today(tab) <= 2521.0
  tab.press("s")
  tab.press("s")
  expect read_key(tab) == key

  point_on_map(tab, body(10))
  tab.pointer_down()
  point_on_map(tab, body(2))
  (once_dug, now) = read_trial(tab)
  tab.pointer_up()
  expect now == key.sum() and once_dug != now and read_key(tab).sum() == once_dug
}
