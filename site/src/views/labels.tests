import shading { Vec2, vec2 }
import test_tabs { BrowserTab, css, wait }
import ../game/playing { body, open_sea }
import ../game/sites
import ../game/world { World }
import ../looking {
  along_wall, drag_on_map, hold_tail_cloud, is_inside, open_phone, open_world, pixel_in,
  point_on_map, run_until, small_windows, swipe_on_map, tap_on_map,
}
import ../map/dragon { stretches }
import ./cards { expect_card_in_sight }

with test_tabs

// Two phones held sideways, two held upright, and a laptop.
const windows: List<(Int, Int)> = [(667, 330), (844, 340), (360, 560), (390, 664), (1100, 720)]

fn expect_labels_clear_of_dams(tab: BrowserTab, dams: [Size]) {
  for (width, height) in windows {
    tab.resize(width, height)
    wait(200ms)
    (canvas, labels) = (tab.bounding_box(css("canvas")), tab.bounding_boxes(css(".tag")))
    walls = dams.flat_map(along_wall).map(point => pixel_in(canvas, point))
    expect labels.size == dams.size
    for label in labels {
      expect 0.0 <= label.x <= F64(width) - label.width and label.y >= 0.0
      (left, top) = (label.x - canvas.x, label.y - canvas.y)
      expect not walls.any(
        ((x, y)) => left < x < left + label.width and top < y < top + label.height
      )
    }
  }
}

// It builds at every site in turn, as many at a time as will fit. `world` follows the page's.
test "wherever the dams stand, their labels are in the window and cover none of them" {
  set_time_limit(480s)
  tab = open_world(is_paused: true)
  var world = World(), untried = dragon.channels.filter(at => sites.site_at(at) is not none)

  // A cloud starts over one of the sites, and would take the press. This draws it out to sea.
  point_on_map(tab, vec2(1330, 600))
  tab.pointer_down()
  wait(1s)
  tab.pointer_up()

  while not untried.is_empty() {
    for at in sites.dams(world.valley) {
      tab.click("{sites.name(at)} Dam")
      tab.click("Take it down")
      world.remove_dam(at)
    }

    for at in untried {
      if sites.refuse_dam(world.valley, at) is not none { continue }
      drag_on_map(tab, sites.place(at), sites.place(at))
      tab.press("escape")
      world.build_dam(at)
    }

    dams = sites.dams(world.valley)
    expect_labels_clear_of_dams(tab, dams)
    untried.retain(at => not dams.has(at))
  }
}

// ## On a small touch screen, where the buttons are larger

fn expect_labels_apart(tab: BrowserTab) {
  (map, labels) = (tab.bounding_box(css("canvas")), tab.bounding_boxes(css(".tag")))
  for k, label in labels {
    expect is_inside(label, map) and not labels[..k].any(other => other.overlaps(label))
  }
}

fn expect_label_to_open(tab: BrowserTab, name: Str) {
  tab.tap("{name} Dam")
  expect tab.texts(css(".dam h2")) == ["{name} Dam"]
}

test "with Back built, no label covers another, and each opens its own dam" {
  set_time_limit(480s)
  tab = open_phone(375, 553)
  tap_on_map(tab, body(27))
  tab.tap("Close")
  for (width, height) in small_windows {
    tab.resize(width, height)
    wait(200ms)
    expect_labels_apart(tab)
    for name in ["Tail", "Flank", "Back", "Belly", "Throat"] {
      expect_label_to_open(tab, name)
      tab.press("escape")
    }
  }
}

// Takes every dam down, and builds eight that stand as near as they may to a place on the map. The
// first gets a tunnel. It returns their names.
fn crowd_around(tab: BrowserTab, center: Vec2) -> List<Text> {
  tab.resize(1100, 720)
  for name in tab.texts(css(".name")) {
    tab.press_in("{name} Dam", "enter")
    tab.press_in("Take it down", "enter")
  }

  var valley = sites.dry_valley()
  for at in dragon.channels.sorted_by(
    at => (sites.place(at) - center).length().to_int_clamped(0, 2000)
  ) {
    if sites.refuse_dam(valley, at) is not none { continue }
    valley.build_dam(at, sites.site_at(at) else panic("there's no site"))
    tap_on_map(tab, sites.place(at))
  }

  first = sites.dams(valley)[0]
  swipe_on_map(tab, sites.place(first), body(stretches[first].hours_to_sea - 4))
  expect tab.is_visible("Fill the tunnel") and tab.count(css(".tag")) == 8
  sites.dams(valley).map(sites.name)
}

fn run_for_an_hour(tab: BrowserTab) {
  tab.press("p")
  wait(2s)
  tab.press("p")
}

test "in any window, crowded labels are clear of everything, and each card is in sight" {
  set_time_limit(900s)
  tab = open_phone(1100, 720)

  // A drought makes labels wider and cards longer, and keeps this cloud off the sites.
  hold_tail_cloud(tab, over: open_sea)
  run_until(tab, "Day 3, 12:00")
  tab.pointer_up()
  for center in [vec2(330, 520), vec2(560, 260), vec2(960, 600)] {
    names = crowd_around(tab, center)
    tab.press("escape")
    run_for_an_hour(tab)
    expect tab.count(css(".tag.short")) > 0 or center.x > 400
    for (width, height) in small_windows + [(667, 375), (390, 664), (701, 521), (1100, 720)] {
      tab.resize(width, height)
      wait(200ms)
      expect_labels_apart(tab)
      for note in tab.bounding_boxes(css(".advice, .journey")) {
        expect not tab.bounding_boxes(css(".tag")).any(label => label.overlaps(note))
      }

      for name in if small_windows.has((width, height)) { names[..] } else { names[..1] } {
        expect_label_to_open(tab, name)
        expect_card_in_sight(tab)
        tab.press("escape")
      }
    }
  }
}
