import shading { vec2 }
import test_tabs { BrowserTab, css, wait }
import ../game/outlook { clock_time }
import ../game/playing { body, lower_heel, open_sea }
import ../game/sites
import ../game/world { World }
import ../looking {
  drag_on_map, hold_tail_cloud, is_inside, open_phone, open_world, pixel_of, run_until,
  small_windows, swipe_on_map,
}

with test_tabs

test "the card tells the ringed parcel's story" {
  set_time_limit(480s)
  tab = open_world()
  world = World()
  journey = world.journey else panic("no parcel is followed")
  expect not journey.passings.is_empty()
  expect tab.texts(css(".journey li"))
    == journey.passings.map(passing => "{clock_time(passing.hour)} {passing.deed()}")
  expect tab.texts(css(".journey p")) == [journey.status(world.valley)]
}

test "a dam's label is beside it, and opens a card that can undo its tunnel and take it down" {
  set_time_limit(480s)
  tab = open_world()
  tab.click("Pause")
  (world, flank) = (World(), sites.on_body(32))
  (label, (x, y)) = (tab.bounding_box("Flank Dam"), pixel_of(tab, sites.place(flank)))
  expect 0.0 < label.x - x < 40.0 and (label.y - y).abs() < 40.0
  expect tab.texts(css(".tag small"))[1] == "{world.output(flank)} MW"

  tab.click("Flank Dam")
  expect tab.texts(css(".dam p")) == [
    "The lake holds {world.valley.reaches[flank].lake.size} of 260 parcels.",
    "The river is owed 3 an hour.",
    "A parcel makes 10 MWh here.",
  ]
  drag_on_map(tab, sites.place(flank), body(25))
  expect tab.is_visible("A parcel makes 10 MWh here, or 17 by tunnel.")
  tab.click("Fill the tunnel")
  expect tab.is_visible("A parcel makes 10 MWh here.")

  tab.click("Take it down")
  expect tab.texts(css(".name")) == ["Tail", "Belly", "Throat"] and tab.count(css(".tag")) == 3
  expect tab.count(css(".dam")) == 0 and tab.count(css(".journey")) == 1
}

test "a dam on a leg has a smaller lake, owes its river less, and makes more of a parcel" {
  set_time_limit(480s)
  tab = open_world(is_paused: true)
  drag_on_map(tab, sites.place(lower_heel), sites.place(lower_heel))
  expect tab.texts(css(".dam h2, .dam p")) == [
    "Heel Dam",
    "The lake holds 0 of 90 parcels.",
    "The river is owed 1 an hour.",
    "A parcel makes 14 MWh here.",
  ]
}

// The marks in the chart of releases, as places among its dots, of which each row has 25.
fn marked_dots(tab: BrowserTab) -> List<Size> {
  dots = tab.bounding_boxes(css(".used"))
  tab.bounding_boxes(css(".releases .short")).filter_map(
    mark => dots.find_where(
      dot => mark.x < dot.x + dot.width / 2.0 < mark.x + mark.width
        and mark.y < dot.y + dot.height / 2.0 < mark.y + mark.height
    )
  )
}

test "in a drought, a dam's card and row foretell its short hours, and then its label is marked" {
  set_time_limit(480s)
  tab = open_world(is_paused: true)
  hold_tail_cloud(tab, over: open_sea)
  wait(1s)
  tab.press_in("Tail Dam", "enter")
  expect tab.is_visible("The river is owed 3 an hour.") and tab.count(css(".short")) == 0

  run_until(tab, "Day 2, 20:00")
  expect tab.texts(css(".dam .short")) == ["It will run short at 08:00 on Day 3."]
  expect marked_dots(tab) == List.filled_by(13, k => 12 + k) and tab.count(css(".tag.short")) == 0

  run_until(tab, "Day 3, 08:00")
  expect tab.texts(css(".dam .short")) == ["The river is getting 2 of its 3."]
  run_until(tab, "Day 4, 00:00")
  expect tab.texts(css(".dam .short")) == ["The river is getting 0 of its 3."]
  expect marked_dots(tab) == List.filled_by(25, k => k)
  expect tab.count(css(".tag.short svg")) == 1
  expect tab.attribute("Tail Dam", "aria-description") == "Its river is short"
}

test "a press that began on one dam's card doesn't take down another whose card has replaced it" {
  set_time_limit(480s)
  tab = open_world(is_paused: true)
  tab.click("Tail Dam")
  tab.hover("Take it down")
  tab.pointer_down()
  tab.press_in("Flank Dam", "enter")
  tab.pointer_up()
  expect tab.texts(css(".dam h2")) == ["Flank Dam"] and tab.count(css(".tag")) == 4
}

// ## On a small touch screen

// The advice lets a press through, so only its box shows whether it's in the way.
pub fn expect_card_in_sight(tab: BrowserTab) {
  (map, others) = (tab.bounding_box(css("canvas")), tab.bounding_boxes(css(".advice, .toasts > *")))
  for part in tab.bounding_boxes(css(".dam h2, .dam button")) {
    expect is_inside(part, map) and not others.any(other => other.overlaps(part))
  }
}

test "the card of a dam with a tunnel shows its name, and each of its buttons can be tapped" {
  set_time_limit(480s)
  tab = open_phone(375, 553)
  for (width, height) in small_windows {
    tab.resize(width, height)
    wait(200ms)
    swipe_on_map(tab, body(32), body(25))
    expect tab.texts(css(".dam h2")) == ["Flank Dam"]
    expect_card_in_sight(tab)
    for button in ["Fill the tunnel", "Close"] {
      wait(1s)
      tab.tap(button)
      expect not tab.is_visible(button)
    }
  }
}

test "a refusal's toast stays off an open card's name and buttons" {
  set_time_limit(480s)
  tab = open_phone(375, 553)
  for (width, height) in small_windows {
    tab.resize(width, height)
    wait(4s)
    tab.press_in("Throat Dam", "enter")
    swipe_on_map(tab, body(10), vec2(1300, 520))
    wait(1s)
    expect tab.is_visible("A tunnel has to come out in the river.")
    expect_card_in_sight(tab)
  }
}
