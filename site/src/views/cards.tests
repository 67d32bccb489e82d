import test_tabs { BrowserTab, css, wait }
import ../game/outlook { clock_time }
import ../game/playing { body, lower_heel, open_sea }
import ../game/sites
import ../game/world { World }
import ../looking { drag_on_map, hold_tail_cloud, open_world, pixel_of, run_until }

with test_tabs

test "the card tells the ringed parcel's story" {
  set_time_limit(480s)
  tab = open_world()
  world = World()
  journey = world.journey else panic("no parcel is followed")
  expect not journey.passings.is_empty()
  expect tab.texts(css(".journey li"))
    == journey.passings.map(passing => "{clock_time(passing.hour)} {passing.deed()}")
  expect tab.texts(css(".journey p")) == [journey.status(world.valley)]
}

test "a dam's label is beside it, and opens a card that can undo its tunnel and take it down" {
  set_time_limit(480s)
  tab = open_world()
  tab.click("Pause")
  (world, flank) = (World(), sites.on_body(32))
  (label, (x, y)) = (tab.bounding_box("Flank Dam"), pixel_of(tab, sites.place(flank)))
  expect 0.0 < label.x - x < 40.0 and (label.y - y).abs() < 40.0
  expect tab.texts(css(".tag small"))[1] == "{world.output(flank)} MW"

  tab.click("Flank Dam")
  expect tab.texts(css(".dam p")) == [
    "The lake holds {world.valley.reaches[flank].lake.size} of 260 parcels.",
    "The river is owed 3 an hour.",
    "A parcel makes 10 MWh here.",
  ]
  drag_on_map(tab, sites.place(flank), body(25))
  expect tab.is_visible("A parcel makes 10 MWh here, or 17 by tunnel.")
  tab.click("Fill the tunnel")
  expect tab.is_visible("A parcel makes 10 MWh here.")

  tab.click("Take it down")
  expect tab.texts(css(".name")) == ["Tail", "Belly", "Throat"] and tab.count(css(".tag")) == 3
  expect tab.count(css(".dam")) == 0 and tab.count(css(".journey")) == 1
}

test "a dam on a leg has a smaller lake, owes its river less, and makes more of a parcel" {
  set_time_limit(480s)
  tab = open_world(is_paused: true)
  drag_on_map(tab, sites.place(lower_heel), sites.place(lower_heel))
  expect tab.texts(css(".dam h2, .dam p")) == [
    "Heel Dam",
    "The lake holds 0 of 90 parcels.",
    "The river is owed 1 an hour.",
    "A parcel makes 14 MWh here.",
  ]
}

// The marks in the chart of releases, as places among its dots, of which each row has 25.
fn marked_dots(tab: BrowserTab) -> List<Size> {
  dots = tab.bounding_boxes(css(".used"))
  tab.bounding_boxes(css(".releases .short")).filter_map(
    mark => dots.find_where(
      dot => mark.x < dot.x + dot.width / 2.0 < mark.x + mark.width
        and mark.y < dot.y + dot.height / 2.0 < mark.y + mark.height
    )
  )
}

test "in a drought, a dam's card and row foretell its short hours, and then its label is marked" {
  set_time_limit(480s)
  tab = open_world(is_paused: true)
  hold_tail_cloud(tab, over: open_sea)
  wait(1s)
  tab.press_in("Tail Dam", "enter")
  expect tab.is_visible("The river is owed 3 an hour.") and tab.count(css(".short")) == 0

  run_until(tab, "Day 2, 20:00")
  expect tab.texts(css(".dam .short")) == ["It will run short at 08:00 on Day 3."]
  expect marked_dots(tab) == List.filled_by(13, k => 12 + k) and tab.count(css(".tag.short")) == 0

  run_until(tab, "Day 3, 08:00")
  expect tab.texts(css(".dam .short")) == ["The river is getting 2 of its 3."]
  run_until(tab, "Day 4, 00:00")
  expect tab.texts(css(".dam .short")) == ["The river is getting 0 of its 3."]
  expect marked_dots(tab) == List.filled_by(25, k => k)
  expect tab.count(css(".tag.short svg")) == 1
  expect tab.attribute("Tail Dam", "aria-description") == "Its river is short"
}
