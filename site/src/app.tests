import shading { vec2 }
import test_tabs { css, open_tab, wait }
import ./game/sites
import ./game/world { World }
import ./looking { color_on_map, colors_around, is_pale, is_water, open_world }
import ./map/dragon

with test_tabs

test "the picture has a river with a golden eye, between green hills and a blue sea" {
  set_time_limit(120s)
  tab = open_world()
  expect is_water(color_on_map(tab, dragon.on_head(80, -20)))
  expect is_water(color_on_map(tab, vec2(1160, 535)))
  eye = color_on_map(tab, dragon.on_head(21, -21))
  expect eye.r > 180 and eye.r > eye.b + 60
  hill = color_on_map(tab, vec2(1150, 650))
  expect hill.g > hill.b + 10 and not is_water(hill)
  sea = color_on_map(tab, vec2(1560, 150))
  expect sea.b > sea.g > sea.r
}

test "a dam stands across the river, with a lake behind it and used water below" {
  set_time_limit(120s)
  tab = open_world()
  throat = sites.on_body(10)
  (wall, downstream) = (sites.place(throat), dragon.stretches[throat].heading(0))
  aside = downstream.perpendicular() * 33
  expect colors_around(tab, wall + aside * 0.9, 4).any(is_pale)
  expect is_water(color_on_map(tab, wall - downstream * 35 + aside))
  expect not is_water(color_on_map(tab, wall + downstream * 35 + aside))
  is_used =
    colors_around(tab, sites.place(sites.on_body(7)), 14).map(color => color.r > color.g + 25)
  expect is_used.has(true) and is_used.has(false)
}

test "a cloud floats above each place where it's raining" {
  set_time_limit(120s)
  tab = open_world()
  for cloud in World().weather.clouds {
    expect colors_around(tab, cloud.at - vec2(0, 92), 8).all(is_pale)
  }
}

test "without a GPU, the page says what it needs" {
  tab = open_tab("/")
  wait(100ms)
  expect tab.is_visible("This page needs WebGPU.")
}
