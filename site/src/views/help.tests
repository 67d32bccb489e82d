import test_tabs { css, role, wait }
import ../game/playing { body }
import ../looking { drag_on_map, open_world, point_on_map }

with test_tabs

test "the keys set the pace and open the help" {
  set_time_limit(480s)
  tab = open_world()
  tab.press("p")
  expect tab.attribute("Pause", "aria-pressed") == "true"
  tab.press("f")
  expect tab.attribute("Fast", "aria-pressed") == "true"
  tab.press("?")
  expect tab.has_text(role(:dialog), "Each bead is a parcel of rain")
  expect tab.bounding_box(css(".help h2")).y > 0.0
  for topic in [
    "Too few turbines",
    "To try a site",
    "A dam is short",
    "Open the day book",
    "stops saving for tomorrow",
    "Spend it today, or save again",
  ] {
    expect tab.has_text(role(:dialog), topic)
  }

  tab.click("Back to the river")
  expect tab.count(role(:dialog)) == 0
}

test "P plays a paused world, and F slows a fast one" {
  set_time_limit(480s)
  tab = open_world(is_paused: true)
  for (key, pace) in [("f", "Fast"), ("p", "Pause"), ("p", "Play"), ("f", "Fast"), ("f", "Play")] {
    tab.press(key)
    expect tab.attribute(css(`.segmented [aria-pressed="true"]`), "aria-label") == pace
  }
}

test "following the first advice brings gold water to the sea, and a cheer" {
  set_time_limit(480s)
  tab = open_world()
  expect tab.has_text(css(".advice"), "Click the river to build a dam.")
  site = body(16)
  point_on_map(tab, site)
  expect tab.texts(css(".advice")) == [
    "Click to build Shoulder Dam, 16 hours from the sea. The plan would be 0 MWh short, against 2,854 now.",
  ]
  drag_on_map(tab, site, site)
  expect tab.texts(css(".advice")) == ["Drag over the hills to make it rain."]

  tab.click("Fast")
  wait(5s)
  expect tab.count(css(".toast")) == 0
  expect test_tabs.becomes_true(
    20s,
    () => tab.has_text(css(".toasts"), "The same water, five times!"),
  )
}
