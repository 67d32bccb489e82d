import test_tabs { css, wait }
import ./game/playing { body, tail_hills, upper_spur }
import ./game/sites
import ./looking {
  build_eight_dams, dig_three_tunnels, drag_on_map, first_key_place, hold_tail_cloud, open_world,
  point_on_map, read_key, read_trial, take_down, walk_on_map,
}
import ./map/places

with test_tabs

test "trying Shoulder's site at the opening changes nothing, and building gives what it said" {
  set_time_limit(480s)
  tab = open_world(is_paused: true)
  before = tab.screen()
  point_on_map(tab, body(16))
  expect read_trial(tab) == (0, 2854) and read_key(tab) == [0, 0, 2854]
  point_on_map(tab, body(20))
  expect tab.texts(css(".advice")) == ["That's too near another dam."]
  point_on_map(tab, places.towns[3].at)
  expect tab.screen() == before

  point_on_map(tab, body(16))
  tab.pointer_down()
  expect read_trial(tab) == (0, 2854)
  tab.pointer_up()
  expect read_key(tab) == [0, 0, 0] and tab.texts(css(".remedy")).all(text => text.is_empty())
  expect tab.is_visible("Shoulder Dam") and tab.count(css(".short")) == 0
}

test "a trial is renewed each hour, and on a pause it counts the rain since the hour began" {
  set_time_limit(480s)
  tab = open_world()
  take_down(tab, ["Flank", "Belly"])
  hold_tail_cloud(tab, over: tail_hills)
  wait(1s)
  tab.pointer_up()
  point_on_map(tab, body(42))
  tab.pointer_down()
  point_on_map(tab, body(38))
  early = read_trial(tab)
  wait(2s)
  later = read_trial(tab)
  expect later.0 != early.0 and later.1 == read_key(tab).sum()

  tab.press("p")
  (once_dug, now) = read_trial(tab)
  expect once_dug != later.0 and now == later.1
  wait(1s)
  tab.pointer_up()
  expect read_key(tab).sum() == once_dug
}

test "the keys' pointer tries a site too, and the figure follows a dam that's taken down" {
  set_time_limit(480s)
  tab = open_world(is_paused: true)
  var at = first_key_place
  tab.press("tab")
  walk_on_map(tab, edit at, body(16))
  expect read_trial(tab) == (0, 2854)

  // The mouse rests on the site while the keys work Tail's card.
  tab.press_in("Tail Dam", "enter")
  point_on_map(tab, body(16))
  tab.press_in("Take it down", "enter")
  (once_built, now) = read_trial(tab)
  expect once_built > 0 and now == read_key(tab).sum()
  tab.pointer_down()
  tab.pointer_up()
  expect read_key(tab).sum() == once_built
}

test "a ninth dam and a fourth tunnel are refused, and a toast says why" {
  set_time_limit(480s)
  tab = open_world(is_paused: true)
  build_eight_dams(tab)
  no_stone = "There's only stone for eight dams. Take one down first."
  point_on_map(tab, sites.place(upper_spur))
  expect tab.texts(css(".advice")) == [no_stone]
  tab.pointer_down()
  tab.pointer_up()
  expect tab.has_text(css(".toasts"), no_stone) and tab.count(css(".tag")) == 8

  dig_three_tunnels(tab)
  drag_on_map(tab, body(32), body(28))
  expect tab.has_text(css(".toasts"), "There are only crews for three tunnels. Fill one in first.")
  tab.press_in("Flank Dam", "enter")
  expect tab.is_visible("A parcel makes 10 MWh here.") and not tab.is_visible("Fill the tunnel")
}

test "the advice follows a drag from a dam, and a tunnel that's too long changes nothing" {
  set_time_limit(480s)
  tab = open_world(is_paused: true)
  point_on_map(tab, body(32))
  expect tab.texts(css(".advice")) == ["Click to look at Flank, or drag from it to dig a tunnel."]
  tab.pointer_down()
  point_on_map(tab, places.nearest_town(body(32).mix(body(22), 0.5)).at)
  expect tab.texts(css(".advice")) == ["Drag to one of the rings."]
  point_on_map(tab, body(8))
  expect tab.texts(css(".advice")) == ["That's too far to dig."]
  tab.pointer_up()
  expect tab.has_text(css(".toasts"), "That's too far to dig.")
  expect tab.count(css(".dam")) == 0 and read_key(tab) == [0, 0, 2854]
}
