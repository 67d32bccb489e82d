import shading { Vec2, vec2 }
import test_tabs { css, wait }
import ./game/sites
import ./looking { first_key_place, open_world, walk_on_map }

with test_tabs

fn body(hours_to_sea: Size) -> Vec2 { sites.place(sites.on_body(hours_to_sea)) }

test "with only a keyboard, a player builds a dam, digs a tunnel and makes rain" {
  set_time_limit(480s)
  tab = open_world(is_paused: true)
  var at = first_key_place
  tab.press("tab")
  expect tab.is_focused(css("canvas"))
  walk_on_map(tab, edit at, body(16))
  tab.press("enter")
  expect tab.texts(css(".name")) == ["Tail", "Flank", "Belly", "Shoulder", "Throat"]

  tab.key_down("space")
  walk_on_map(tab, edit at, body(12))
  tab.key_up("space")
  expect tab.is_visible("A parcel makes 10 MWh here, or 14 by tunnel.")

  walk_on_map(tab, edit at, vec2(850, 425))
  tab.key_down("space")
  wait(200ms)
  expect tab.has_text(css(".advice"), "Rain soaks into the nearest hill")

  // A key that's let go after the focus has left is never heard, so that ends the rain too.
  tab.press("tab")
  expect not tab.has_text(css(".advice"), "Rain soaks into the nearest hill")
}
