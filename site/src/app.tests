import shading { vec2 }
import test_tabs { css, open_tab, wait }
import ./looking { color_on_map, is_water, open_world }
import ./map/dragon

with test_tabs

test "the picture has a river with a golden eye, between green hills and a blue sea" {
  set_time_limit(120s)
  tab = open_world()
  expect is_water(color_on_map(tab, dragon.on_head(80, -20)))
  expect is_water(color_on_map(tab, vec2(1016, 468)))
  eye = color_on_map(tab, dragon.on_head(21, -21))
  expect eye.r > 180 and eye.r > eye.b + 60
  hill = color_on_map(tab, vec2(1150, 650))
  expect hill.g > hill.b + 10 and not is_water(hill)
  sea = color_on_map(tab, vec2(1560, 150))
  expect sea.b > sea.g > sea.r
}

test "without a GPU, the page says what it needs" {
  tab = open_tab("/")
  wait(100ms)
  expect tab.is_visible("This page needs WebGPU.")
}
