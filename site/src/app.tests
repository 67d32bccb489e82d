import shading { vec2 }
import test_tabs { BrowserTab, css, open_tab, wait }
import ./game/playing { body }
import ./game/sites
import ./game/world { World }
import ./looking {
  color_on_map, colors_around, drag_on_map, is_pale, is_water, open_world, pixel_of, point_on_map,
  redraw,
}
import ./map/dragon
import ./map/places

with test_tabs

test "the picture has a river with a golden eye, between green hills and a blue sea" {
  set_time_limit(480s)
  tab = open_world()
  expect is_water(color_on_map(tab, dragon.on_head(80, -20)))
  expect is_water(color_on_map(tab, vec2(1160, 535)))
  eye = color_on_map(tab, dragon.on_head(21, -21))
  expect eye.r > 180 and eye.r > eye.b + 60
  hill = color_on_map(tab, vec2(1300, 520))
  expect hill.g > hill.b + 10 and not is_water(hill)
  sea = color_on_map(tab, vec2(1560, 150))
  expect sea.b > sea.g > sea.r
}

test "a dam stands across the river, with a lake behind it and used water below" {
  set_time_limit(480s)
  tab = open_world()
  throat = sites.on_body(10)
  (wall, downstream) = (sites.place(throat), dragon.stretches[throat].heading(0))
  aside = downstream.perpendicular() * 33
  expect colors_around(tab, wall + aside * 0.9, 4).any(is_pale)
  expect is_water(color_on_map(tab, wall - downstream * 35 + aside))
  expect not is_water(color_on_map(tab, wall + downstream * 35 + aside))
  is_used = colors_around(tab, body(7), 14).map(color => color.r > color.g + 25)
  expect is_used.has(true) and is_used.has(false)
}

test "a cloud floats above each place where it's raining" {
  set_time_limit(480s)
  tab = open_world()
  for cloud in World().weather.clouds {
    expect colors_around(tab, cloud.at - vec2(0, 92), 8).all(is_pale)
  }
}

fn lamplight_in(tab: BrowserTab, town: places.Town) -> Int {
  colors_around(tab, town.at, 22).sum(color => color.r)
}

test "towns blaze at supper, and are dim in the small hours" {
  set_time_limit(480s)
  tab = open_world()
  wait(8s)
  redraw(tab)
  at_supper = lamplight_in(tab, places.towns[3])
  expect at_supper > 25 * 170 and color_on_map(tab, vec2(1300, 520)).r < 90
  wait(14s)
  redraw(tab)
  expect lamplight_in(tab, places.towns[3]) < at_supper * 3 / 4
}

test "a click builds a dam, and a drag from a dam digs a tunnel" {
  set_time_limit(480s)
  tab = open_world()
  wall_end = body(27) + dragon.stretches[sites.on_body(27)].heading(0).perpendicular() * 30
  under_hill = body(32).mix(body(25), 0.3)
  expect not colors_around(tab, wall_end, 3).any(is_pale)
  expect color_on_map(tab, under_hill).g > 90

  drag_on_map(tab, body(32), body(25))
  drag_on_map(tab, body(27), body(27))
  redraw(tab)
  expect colors_around(tab, wall_end, 3).any(is_pale)
  expect colors_around(tab, under_hill, 2).any(color => color.g < 90 and color.b > color.r)

  drag_on_map(tab, body(20), body(20))
  expect tab.is_visible("That's too near another dam.")
}

test "dragged rain darkens a cloud, and in time a white plume shows below the full lake" {
  set_time_limit(480s)
  tab = open_world()
  below_dam = body(42) + dragon.stretches[sites.on_body(42)].heading(0) * 26
  expect colors_around(tab, below_dam, 10).count(is_pale) < 10
  expect tab.count(css(".spilled")) == 0

  point_on_map(tab, vec2(50, 330))
  tab.pointer_down()
  wait(44s)
  redraw(tab)
  expect colors_around(tab, below_dam, 10).count(is_pale) > 22
  expect tab.count(css(".spilled")) > 0
  underside = color_on_map(tab, vec2(56, 330 - 68))
  expect underside.b > underside.r and 90 < underside.r < 180
}

test "on a phone the river runs down the page, and a second finger doesn't spoil a tap" {
  set_time_limit(480s)
  tab = open_world(390, 800)
  expect pixel_of(tab, body(1)).1 > pixel_of(tab, body(48)).1 + 400.0
  expect is_water(color_on_map(tab, dragon.on_head(80, -20)))
  expect not tab.overflows_horizontally(css("html"))
  (x, y) = pixel_of(tab, body(16))
  tab.finger_down(css("canvas"), x, y)
  tab.finger_down(css("canvas"), 20.0, 300.0, finger: 2)
  tab.finger_up(finger: 2)
  tab.finger_up()
  expect tab.is_visible("Shoulder Dam") and tab.count(css(".tag")) == 5
}

test "on a phone that's held sideways, a drag from a dam digs a tunnel" {
  set_time_limit(480s)
  tab = open_world(844, 340)
  ((x, y), (to_x, to_y)) = (pixel_of(tab, body(10)), pixel_of(tab, body(6)))
  tab.finger_down(css("canvas"), x, y)
  tab.finger_move(css("canvas"), to_x, to_y)
  tab.finger_up()
  expect tab.is_visible("A parcel makes 10 MWh here, or 14 by tunnel.")
}

test "the world is drawn again after a resize, and outlasts the loss of its GPU" {
  set_time_limit(480s)
  tab = open_world(700, 560)
  drag_on_map(tab, body(16), body(16))
  tab.set_gpu_drawing(true)
  tab.resize(760, 540)
  wait(200ms)
  expect color_on_map(tab, vec2(1300, 520)).g > 90
  tab.lose_gpu(missing_for: 1s)
  wait(2500ms)
  expect color_on_map(tab, vec2(1300, 520)).g > 90 and tab.count(css(".tag")) == 5
  expect is_water(color_on_map(tab, dragon.on_head(80, -20)))
}

test "without a GPU, the page says what it needs" {
  tab = open_tab("/")
  wait(100ms)
  expect tab.is_visible("This page needs WebGPU.")
}
