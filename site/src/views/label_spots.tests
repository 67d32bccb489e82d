import random

// The dams of a game that tries the sites in some order, and builds on each that it may.
fn crowd(seed: u64) -> List<Label> {
  var rng = random.new(seed), valley = sites.dry_valley(), order = copy dragon.channels
  rng.shuffle(edit order)

  // Half of the games keep to one part of the map, which is the hardest.
  if rng.below(2) == 0 {
    center = sites.place(order[0])
    order.sort_by(at => (sites.place(at) - center).length().to_int_clamped(0, 2000) / 80)
  }

  for at in order {
    if sites.refuse_dam(valley, at) is not none { continue }
    valley.build_dam(at, sites.site_at(at) else panic("there's no site"))
  }

  sites.dams(valley).map(at => Label { at, is_short: rng.below(3) == 0 })
}

// A window's width and height, and the height of its map.
const screens: List<(F32, F32, F32)> = [
  (375, 553, 399), (568, 320, 208), (740, 280, 168), (390, 664, 470), (667, 375, 263),
  (701, 521, 369), (768, 1024, 872), (1100, 720, 568),
]

fn expect_room_for_all(labels: [Label], screen: Screen) {
  spots = find(labels, screen)
  areas = List.filled_by(labels.size, k => spots[k].area(screen.room_for(labels[k])))
  walls = labels.map(label => screen.along_wall(Wall(label.at)))
  for k, area in areas {
    expect area.from.x >= 0 and area.from.y >= 0
    expect area.to.x <= screen.map.x and area.to.y <= screen.map.y
    expect not areas[..k].any(other => other.overlaps(area))
    expect walls.all(wall => area.distance_to(wall) > 0) and area.distance_to(walls[k]) < 45
  }
}

test "wherever eight dams stand, each label has room of its own, near its dam" (seed: u64) {
  for (width, height, map_height) in screens {
    screen = Screen { map: vec2(width, map_height), window: vec2(width, height) }
    expect_room_for_all(crowd(seed), screen)
  }
}

test "a label that has room stays in its usual spot" {
  screen = Screen { map: vec2(568, 208), window: vec2(568, 320) }
  labels = [42, 32, 22, 10].map(hours => Label { at: sites.on_body(hours), is_short: false })
  for k, spot in find(labels, screen) {
    expect (spot.point - screen.spots_around(Wall(labels[k].at))[0].point).length() < 0.01
  }
}

test "Back's label makes way for Flank's, and not onto the river" {
  screen = Screen { map: vec2(740, 168), window: vec2(740, 280) }
  labels = [32, 27].map(hours => Label { at: sites.on_body(hours), is_short: false })
  area = find(labels, screen)[1].area(screen.room_for(labels[1]))
  expect area.distance_to(dragon.channels.map(at => screen.pixel_of(sites.place(at)))) > 0
}
