// These pause the page as it opens, so that the test knows where each small thing should be.
import shading { Vec2, direction, vec2 }
import test_tabs { BrowserTab, TestColor, css, wait }
import ../game/playing { body, open_sea }
import ../game/sites
import ../looking {
  color_on_map, colors_around, drag_on_map, hold_tail_cloud, is_pale, is_water, open_world,
  point_on_map, redraw, run_until, take_down,
}
import ../map/coast
import ../map/dragon
import ../map/places

with test_tabs

fn is_gold(color: TestColor) -> Bool { color.r > 220 and color.g > 190 and color.b < color.g - 20 }

// The colors at eight places around a circle.
fn ring_colors(tab: BrowserTab, center: Vec2, radius: F32) -> List<TestColor> {
  List.filled_by(8, k => color_on_map(tab, center + direction(F32(k) * 0.785) * radius))
}

fn looks_like(turns: u8, color: TestColor) -> Bool {
  match turns {
    0 => color.g > 200 and color.g > color.r
    1 => color.b > color.g > color.r
    2 => color.b > color.r > color.g
    3 => color.r > color.b > color.g
    else => color.r > color.g > color.b
  }
}

test "each bead is drawn where its parcel is, in the color of its turns, and one is ringed" {
  set_time_limit(480s)
  tab = open_world(1600, 950, is_paused: true)
  world = World()
  shown = beads.all(world, lakes.all(world))
  in_the_clear = shown
    .filter(bead => bead.strength == 1 and bead.radius > 2.1)
    .filter(bead => shown.count(other => (other.at - bead.at).length() < 6) == 1)
    .filter(bead => sites.dams(world.valley).all(dam => (sites.place(dam) - bead.at).length() > 60))
    .filter(bead => world.weather.clouds.all(cloud => (cloud.at - bead.at).length() > 150))
  for turns in 0..=4 {
    some_of_them = in_the_clear.filter(bead => bead.turns == turns)[..3]
    expect some_of_them.all(bead => looks_like(bead.turns, color_on_map(tab, bead.at)))
  }

  followed = shown.first_where(bead => bead.id == world.journey?.parcel.id) else panic("no bead")
  expect ring_colors(tab, followed.at, 9.5).all(is_pale)
}

test "rain falls below a cloud, and power runs along a wire" {
  set_time_limit(480s)
  tab = open_world(1600, 950, is_paused: true)
  wall = dams.Wall(sites.on_body(22))
  from = wall.at - wall.downstream.perpendicular() * wall.half_width
  way = (places.nearest_town(wall.at).at - from).normalize_or_zero()

  // This stretch of the wire is clear of the sandy bank and the lit windows, which look gold too.
  near_wire = List.filled_by(30, k => color_on_map(tab, from + way * F32(26 + k) + vec2(0, 2.5)))
  expect near_wire.any(is_gold)

  across_shower = List.filled_by(60, k => vec2(1105 + F32(k), 95))
  expect across_shower.count(at => color_on_map(tab, at).b > 130) == 0
  point_on_map(tab, vec2(1135, 125))
  tab.pointer_down()
  wait(2s)
  redraw(tab)
  expect across_shower.count(at => color_on_map(tab, at).b > 130) > 10
}

test "with no dams, the towns have only red candles at supper" {
  set_time_limit(480s)
  tab = open_world()
  take_down(tab, ["Tail", "Flank", "Belly", "Throat"])
  wait(8s)
  redraw(tab)
  town = colors_around(tab, places.towns[3].at, 22)
  expect town.all(color => color.g < 130) and town.any(color => color.r > color.g + 60)
}

test "a ghost shows where a dam would go, and a ring marks the chosen one" {
  set_time_limit(480s)
  tab = open_world(is_paused: true)
  wall = dams.Wall(sites.on_body(27))
  wall_end = wall.at + wall.downstream.perpendicular() * 30
  belly = body(22)
  expect not colors_around(tab, wall_end, 3).any(is_pale)
  expect ring_colors(tab, belly, 46).count(is_pale) < 3
  drag_on_map(tab, belly, belly)
  point_on_map(tab, wall.at)
  redraw(tab)
  expect colors_around(tab, wall_end, 3).any(is_pale)
  expect ring_colors(tab, belly, 46).count(is_pale) >= 6
}

// Releases come in pulses, so any one reach may have no gold in it just then.
fn has_gold_in_neck(tab: BrowserTab) -> Bool {
  [8, 7, 6, 5].any(hours => colors_around(tab, body(hours), 12).any(is_gold))
}

test "with five dams, gold beads run down the neck and the pearl catches fire" {
  set_time_limit(480s)
  tab = open_world()
  pearl = color_on_map(tab, coast.pearl)
  expect is_pale(pearl) and not is_gold(pearl)
  expect not has_gold_in_neck(tab)
  drag_on_map(tab, body(16), body(16))
  tab.click("Fast")
  wait(17s)
  redraw(tab)
  expect has_gold_in_neck(tab)
  expect is_gold(color_on_map(tab, coast.pearl))
}

// The colors across the river, most of a reach below a dam.
fn across_river(tab: BrowserTab, hours_to_sea: Size) -> List<TestColor> {
  stretch = dragon.stretches[sites.on_body(hours_to_sea)]
  aside = stretch.heading(0.8).perpendicular() * (stretch.radius(0.8) - 2)
  List.filled_by(11, k => color_on_map(tab, stretch.point(0.8) + aside * (F32(k - 5) / 5)))
}

fn is_mud(color: TestColor) -> Bool { color.r > color.g > color.b }

test "the river below a short dam is mostly mud, by night and by day, until the dam is gone" {
  set_time_limit(480s)
  tab = open_world(is_paused: true)
  expect across_river(tab, 42).count(is_water) >= 9
  hold_tail_cloud(tab, over: open_sea)
  for time in ["Day 4, 00:00", "Day 4, 12:00"] {
    run_until(tab, time)
    redraw(tab)
    expect across_river(tab, 42).count(is_mud) >= 7 and across_river(tab, 22).count(is_mud) <= 2
  }

  tab.pointer_up()
  take_down(tab, ["Tail"])
  redraw(tab)
  expect across_river(tab, 42).count(is_water) >= 9
}

// How many of 100 places in the reach below a dam's site have a bead that has turned three
// turbines.
fn pink_below(tab: BrowserTab, hours_to_sea: Size) -> Int {
  stretch = dragon.stretches[sites.on_body(hours_to_sea)]
  [F32(0.35), 0.5, 0.65, 0.8].sum(
    along => colors_around(tab, stretch.point(along), 8).count(color => color.r > color.g + 25)
  )
}

test "a paused picture shows a lake's water go down the river, and a rebuilt dam's lake empty" {
  set_time_limit(480s)
  tab = open_world(is_paused: true)
  wall = dams.Wall(sites.on_body(10))
  shore = wall.at - wall.downstream * 35 + wall.downstream.perpendicular() * 33
  expect is_water(color_on_map(tab, shore)) and pink_below(tab, 10) < 40

  take_down(tab, ["Throat"])
  redraw(tab)
  expect tab.texts(css(".ledger dd"))[..2] == ["594", "1,374"] and pink_below(tab, 10) > 55
  drag_on_map(tab, wall.at, wall.at)
  redraw(tab)
  expect tab.is_visible("The lake holds 0 of 260 parcels.")
  expect not is_water(color_on_map(tab, shore)) and pink_below(tab, 10) > 55
}

test "a paused picture has no beads on the land where a tunnel was" {
  set_time_limit(480s)
  tab = open_world(is_paused: true)
  (from, to) = (body(32), body(24))
  over_land = List.filled_by(40, k => from.mix(to, 0.55 + F32(k) / 150))
  drag_on_map(tab, from, to)
  run_until(tab, "Day 1, 19:00")
  redraw(tab)
  expect over_land.count(at => color_on_map(tab, at).b > 200) > 5
  tab.click("Fill the tunnel")
  redraw(tab)
  expect over_land.count(at => color_on_map(tab, at).b > 200) == 0
}
