import shading { vec2 }
import test_tabs { BrowserTab, css, wait }
import ../game/hand
import ../game/sites
import ../game/world { World }
import ../looking { along_wall, drag_on_map, open_world, pixel_in, point_on_map }

with test_tabs

// Two phones held sideways, two held upright, and a laptop.
const windows: List<(Int, Int)> = [(667, 330), (844, 340), (360, 560), (390, 664), (1100, 720)]

fn expect_labels_clear_of_dams(tab: BrowserTab, dams: [Size]) {
  for (width, height) in windows {
    tab.resize(width, height)
    wait(200ms)
    (canvas, labels) = (tab.bounding_box(css("canvas")), tab.bounding_boxes(css(".tag")))
    walls = dams.flat_map(along_wall).map(point => pixel_in(canvas, point))
    expect labels.size == dams.size
    for label in labels {
      expect 0.0 <= label.x <= F64(width) - label.width and label.y >= 0.0
      (left, top) = (label.x - canvas.x, label.y - canvas.y)
      expect not walls.any(
        ((x, y)) => left < x < left + label.width and top < y < top + label.height
      )
    }
  }
}

// It builds at every site in turn, as many at a time as will fit. `world` follows the page's.
test "wherever the dams stand, their labels are in the window and cover none of them" {
  set_time_limit(480s)
  tab = open_world(is_paused: true)
  var world = World(), untried = hand.channels.filter(at => sites.site_at(at) is not none)

  // A cloud starts over one of the sites, and would take the press. This draws it out to sea.
  point_on_map(tab, vec2(1330, 600))
  tab.pointer_down()
  wait(1s)
  tab.pointer_up()

  while not untried.is_empty() {
    for at in sites.dams(world.valley) {
      tab.click("{sites.name(at)} Dam")
      tab.click("Take it down")
      world.remove_dam(at)
    }

    for at in untried {
      if sites.refuse_dam(world.valley, at) is not none { continue }
      drag_on_map(tab, sites.place(at), sites.place(at))
      tab.press("escape")
      world.build_dam(at)
    }

    dams = sites.dams(world.valley)
    expect_labels_clear_of_dams(tab, dams)
    untried.retain(at => not dams.has(at))
  }
}
