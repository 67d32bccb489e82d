// The page on a touch screen, where the buttons are larger and the browser adds a click to a tap.
import shading { Vec2 }
import test_tabs { css }
import ./game/hand
import ./game/sites
import ./looking { open_phone, read_key, swipe_on_map, tap_on_map }
import ./map/dragon { stretches }

with test_tabs

fn body(hours_to_sea: Size) -> Vec2 { sites.place(sites.on_body(hours_to_sea)) }

fn heel() -> Vec2 {
  sites.place(
    hand.channels.first_where(
      at => stretches[at].part == :leg(0) and stretches[at].hours_to_sea == 42
    ) else panic("the leg isn't that long")
  )
}

test "a tap on Tail only opens its card, and it takes another to take it down" {
  set_time_limit(480s)
  tab = open_phone(568, 320)
  swipe_on_map(tab, body(42), body(35))
  tab.tap("Close")
  tap_on_map(tab, body(42), aside: (0.0, 3.0))
  expect tab.texts(css(".dam h2")) == ["Tail Dam"] and read_key(tab) == [0, 0, 2813]
  expect tab.is_visible("The lake holds 102 of 260 parcels.") and tab.is_visible("Fill the tunnel")

  tab.tap("Take it down")
  expect tab.texts(css(".name")) == ["Flank", "Belly", "Throat"] and read_key(tab)[0] == 1232
}

test "the tap that builds Heel leaves it standing, with its card open" {
  set_time_limit(480s)
  tab = open_phone(568, 320)
  tap_on_map(tab, heel())
  expect tab.count(css(".tag")) == 5 and tab.texts(css(".dam h2")) == ["Heel Dam"]
}

test "a tap on Heel leaves it and its tunnel standing" {
  set_time_limit(480s)
  tab = open_phone(667, 375)
  tap_on_map(tab, heel())
  tab.tap("Close")
  swipe_on_map(tab, heel(), body(37))
  tab.tap("Close")
  tap_on_map(tab, heel(), aside: (-3.0, 0.0))
  expect tab.texts(css(".dam h2")) == ["Heel Dam"] and tab.is_visible("Fill the tunnel")
  expect read_key(tab) == [0, 0, 1737]
}
