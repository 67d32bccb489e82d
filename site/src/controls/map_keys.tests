import random
import test_tabs { BrowserTab, css, wait }
import ../game/playing { body }
import ../game/sites
import ../looking { first_key_place, nearest_key_place, open_world, point_on_map, walk_on_map }
import ../map/places

with test_tabs

test "with only a keyboard, a player builds a dam, digs a tunnel and makes rain" {
  set_time_limit(480s)
  tab = open_world(is_paused: true)
  var at = first_key_place
  tab.press("tab")
  expect tab.is_focused(css("canvas"))
  walk_on_map(tab, edit at, body(16))
  tab.press("enter")
  expect tab.texts(css(".name")) == ["Tail", "Flank", "Belly", "Shoulder", "Throat"]

  tab.key_down("space")
  walk_on_map(tab, edit at, body(12))
  tab.key_up("space")
  expect tab.is_visible("A parcel makes 10 MWh here, or 14 by tunnel.")

  walk_on_map(tab, edit at, vec2(850, 425))
  tab.key_down("space")
  wait(200ms)
  expect tab.has_text(css(".advice"), "Rain soaks into the nearest hill")

  // A key that's let go after the focus has left is never heard, so that ends the rain too.
  tab.press("tab")
  expect not tab.has_text(css(".advice"), "Rain soaks into the nearest hill")
}

test "where the river runs down the page, the arrows still go by the screen" {
  set_time_limit(480s)
  tab = open_world(390, 800, is_paused: true)
  tab.press("tab")
  for _ in 0..4 { tab.press("down") }
  for _ in 0..9 { tab.press("left") }
  expect tab.texts(css(".advice")) == [
    "Click to build Shoulder Dam, 16 hours from the sea. The plan would be 0 MWh short, against 2,854 now.",
  ]
  tab.press("enter")
  expect tab.texts(css(".name")) == ["Tail", "Flank", "Belly", "Shoulder", "Throat"]
}

// Clicks and drags, from a dam, from the river or from the hills, to a place on the river nearby.
fn draw_gestures(count: Size) -> List<(Vec2, Vec2)> {
  var rng = random.new(1), gestures = List<(Vec2, Vec2)>()
  for k in 0..count {
    from = match k % 3 {
      0 => body([42, 32, 22, 10][rng.below(4)])
      1 => body(7 + rng.below(39))
      else => places.towns[rng.below(6)].at
    }

    nearby = dragon.channels.map(sites.place).filter(place => (place - from).length() < 250)
    to = if k % 4 == 1 or rng.below(3) == 0 { from } else { nearby[rng.below(nearby.size)] }
    gestures.push((nearest_key_place(from), nearest_key_place(to)))
  }

  // Each key takes a while in a test, so they go from west to east with little doubling back.
  gestures.sorted_by(((from, _)) => from.x.to_int_clamped(0, 1600))
}

// What the page says of the pointer, the dams and the chosen one.
fn reading(tab: BrowserTab) -> List<Text> { tab.texts(css(".advice, .name, .dam h2, .dam p")) }

test "any click or drag does the same by the keys as by the mouse" {
  set_time_limit(480s)
  gestures = draw_gestures(9)
  tab = open_world(is_paused: true)
  var by_mouse = List<List<Text>>(), by_keys = List<List<Text>>()
  for (from, to) in gestures {
    point_on_map(tab, from)
    by_mouse.push(reading(tab))
    tab.pointer_down()
    point_on_map(tab, to)
    by_mouse.push(reading(tab))
    tab.pointer_up()
    by_mouse.push(reading(tab))
  }

  tab.reload()
  tab.press("p")
  wait(200ms)
  var at = first_key_place
  tab.press("tab")
  for (from, to) in gestures {
    // It takes a move to hover, even where the last gesture ended.
    walk_on_map(tab, edit at, from + vec2(25, 0))
    walk_on_map(tab, edit at, from)
    by_keys.push(reading(tab))
    tab.key_down("space")
    walk_on_map(tab, edit at, to)
    by_keys.push(reading(tab))
    tab.key_up("space")
    by_keys.push(reading(tab))
  }

  for k, expected in by_mouse { expect by_keys[k] == expected }
  for outcome in ["Click to build", "by tunnel", "Rain soaks"] {
    expect by_keys.any(texts => texts.any(text => text.contains(outcome)))
  }
}
