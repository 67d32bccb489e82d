import test_tabs { css, wait }
import ../game/outlook { clock_time }
import ../game/sites
import ../game/world { World }
import ../looking { drag_on_map, open_world, pixel_of }

with test_tabs

test "the card tells the ringed parcel's story" {
  set_time_limit(480s)
  tab = open_world()
  world = World()
  journey = world.journey else panic("no parcel is followed")
  expect not journey.passings.is_empty()
  expect tab.texts(css(".journey li"))
    == journey.passings.map(passing => "{clock_time(passing.hour)} {passing.deed()}")
  expect tab.texts(css(".journey p")) == [journey.status(world.valley)]
}

test "a dam's label is beside it, and opens a card that can undo its tunnel and take it down" {
  set_time_limit(480s)
  tab = open_world()
  tab.click("Pause")
  (world, flank) = (World(), sites.on_body(32))
  (label, (x, y)) = (tab.bounding_box("Flank Dam"), pixel_of(tab, sites.place(flank)))
  expect 0.0 < label.x - x < 40.0 and (label.y - y).abs() < 40.0
  expect tab.texts(css(".tag small"))[1] == "{world.output(flank)} MW"

  tab.click("Flank Dam")
  expect tab.texts(css(".dam p")) == [
    "The lake holds {world.valley.reaches[flank].lake.size} of 260 parcels.",
    "The river is owed 3 an hour.",
    "A parcel makes 10 MWh here.",
  ]
  drag_on_map(tab, sites.place(flank), sites.place(sites.on_body(25)))
  expect tab.is_visible("A parcel makes 10 MWh here, or 17 by tunnel.")
  tab.click("Fill the tunnel")
  expect tab.is_visible("A parcel makes 10 MWh here.")

  tab.click("Take it down")
  expect tab.texts(css(".name")) == ["Tail", "Belly", "Throat"] and tab.count(css(".tag")) == 3
  expect tab.count(css(".dam")) == 0 and tab.count(css(".journey")) == 1
}
