// A finger on the map. The browser adds a click to a tap, and the cards' buttons are larger.
import shading { Vec2, vec2 }
import test_tabs { BrowserTab, css, role, wait }
import ../game/playing { body, lower_heel }
import ../game/sites
import ../game/world { World }
import ../looking { open_phone, pixel_of, read_key, swipe, swipe_on_map, tap_on_map }

with test_tabs

test "a tap on Tail only opens its card, and it takes another to take it down" {
  set_time_limit(480s)
  tab = open_phone(568, 320)
  swipe_on_map(tab, body(42), body(35))
  tab.tap("Close")
  tap_on_map(tab, body(42), aside: (0.0, 3.0))
  expect tab.texts(css(".dam h2")) == ["Tail Dam"] and read_key(tab) == [0, 0, 2813]
  expect tab.is_visible("The lake holds 102 of 260 parcels.") and tab.is_visible("Fill the tunnel")

  tab.tap("Take it down")
  expect tab.texts(css(".name")) == ["Flank", "Belly", "Throat"] and read_key(tab)[0] == 1232
}

test "the tap that builds Heel leaves it standing, with its card open" {
  set_time_limit(480s)
  tab = open_phone(568, 320)
  tap_on_map(tab, sites.place(lower_heel))
  expect tab.count(css(".tag")) == 5 and tab.texts(css(".dam h2")) == ["Heel Dam"]
}

test "a tap on Heel leaves it and its tunnel standing" {
  set_time_limit(480s)
  tab = open_phone(667, 375)
  tap_on_map(tab, sites.place(lower_heel))
  tab.tap("Close")
  swipe_on_map(tab, sites.place(lower_heel), body(37))
  tab.tap("Close")
  tap_on_map(tab, sites.place(lower_heel), aside: (-3.0, 0.0))
  expect tab.texts(css(".dam h2")) == ["Heel Dam"] and tab.is_visible("Fill the tunnel")
  expect read_key(tab) == [0, 0, 1737]
}

fn distance(a: (F64, F64), b: (F64, F64)) -> F64 {
  ((a.0 - b.0).powi(2) + (a.1 - b.1).powi(2)).sqrt()
}

// A pixel under one of the open card's buttons, at which a tap on the map would choose this dam.
fn pixel_under(tab: BrowserTab, button: Str, dam: Vec2) -> (F64, F64)? {
  (box, map, (x, y)) =
    (tab.bounding_box(button), tab.bounding_box(css("canvas")), pixel_of(tab, dam))
  (left, top) = (box.x - map.x, box.y - map.y)
  nearest =
    (x.clamp(left + 2.0, left + box.width - 2.0), y.clamp(top + 2.0, top + box.height - 2.0))
  if distance(nearest, (x, y)) < distance(pixel_of(tab, dam + vec2(35, 0)), (x, y)) {
    nearest
  } else {
    none
  }
}

test "whichever button comes up under the finger, the tap that opens a card does nothing more" {
  set_time_limit(480s)
  (tab, heel) = (open_phone(1100, 720), sites.place(lower_heel))
  tap_on_map(tab, heel)
  dams = [("Tail", body(42), body(35)), ("Heel", heel, body(37)), ("Flank", body(32), body(25))]
  for (_, dam, outlet) in dams { swipe_on_map(tab, dam, outlet) }
  var tried = Set<Text>()
  for (width, height) in [(568, 320), (667, 375), (740, 280), (480, 300), (700, 260), (540, 240)] {
    tab.resize(width, height)
    wait(200ms)
    for (name, dam, _) in dams {
      for button in ["Take it down", "Fill the tunnel", "Close"] {
        tab.press_in("{name} Dam", "enter")
        with_card_open = tab.screen()
        pixel = pixel_under(tab, button, dam) else continue
        tab.press("escape")
        swipe(tab, pixel, pixel)
        expect tab.screen() == with_card_open and not tab.is_focused(button)
        tried.add(button)
      }
    }
  }

  expect tried.size == 3
}

test "a tap that slips 5 or 8 pixels builds Shoulder, and takes hold of no cloud" {
  set_time_limit(480s)
  tab = open_phone(390, 664)
  (x, y) = pixel_of(tab, body(16))
  for slip in [5.0, 8.0] {
    tab.finger_down(css("canvas"), x, y)
    tab.finger_move(css("canvas"), x + slip, y)
    expect tab.has_text(css(".advice"), "Click to build Shoulder Dam")
    tab.finger_up()
    expect tab.texts(css(".dam h2")) == ["Shoulder Dam"] and tab.count(css(".tag")) == 5
    tab.press_in("Take it down", "enter")
  }
}

// Slips of 10 pixels, all round.
const slips: List<(F64, F64)> = [(10.0, 0.0), (6.0, 8.0), (-8.0, 6.0), (-6.0, -8.0), (0.0, -10.0)]

test "in any window, a finger that stays within 10 pixels does just what a still one does" {
  set_time_limit(480s)
  tab = open_phone(568, 320)
  for (width, height) in [
    (568, 320), (740, 280), (320, 480), (390, 664), (820, 1180), (1400, 900),
  ] {
    tab.resize(width, height)
    wait(200ms)
    for (place, card) in [(body(16), "Shoulder Dam"), (body(10), "Throat Dam")] {
      (x, y) = pixel_of(tab, place)
      for (right, down) in slips {
        swipe(tab, (x, y), (x + right, y + down))
        expect tab.texts(css(".dam h2")) == [card] and not tab.is_visible("Fill the tunnel")
        tab.press_in(if card == "Shoulder Dam" { "Take it down" } else { "Close" }, "enter")
      }
    }
  }

  expect tab.count(role(:alert)) == 0 and read_key(tab) == [0, 0, 2854]
}

test "a finger's short drag still digs or makes rain, and a hill or a cloud rains at once" {
  set_time_limit(480s)
  tab = open_phone(568, 320)
  swipe_on_map(tab, body(10), body(8))
  expect tab.is_visible("A parcel makes 10 MWh here, or 12 by tunnel.")
  tab.tap("Close")

  (river, hill, cloud) = (body(16), vec2(850, 425), World().weather.clouds[2].at - vec2(0, 78))
  for (place, slip) in [(river, 12.0), (hill, 0.0), (cloud, 0.0)] {
    (x, y) = pixel_of(tab, place)
    expect not tab.has_text(css(".advice"), "Rain soaks")
    tab.finger_down(css("canvas"), x, y)
    if slip > 0.0 { tab.finger_move(css("canvas"), x + slip, y) }
    expect tab.has_text(css(".advice"), "Rain soaks")
    tab.finger_up()
  }

  expect tab.count(css(".tag")) == 4
}

test "a drag that the browser cancels digs nothing, and the same drag digs if the finger lifts" {
  set_time_limit(480s)
  tab = open_phone(390, 664)
  ((x, y), (to_x, to_y)) = (pixel_of(tab, body(32)), pixel_of(tab, body(25)))
  tab.finger_down(css("canvas"), x, y)
  tab.finger_move(css("canvas"), to_x, to_y)
  expect tab.texts(css(".advice")) == [
    "This tunnel saves 6 hours, and makes 17 MWh from each parcel. The plan would be 3 MWh short, against 2,854 now.",
  ]
  tab.cancel_touch()
  expect tab.count(css(".dam")) == 0 and read_key(tab) == [0, 0, 2854]
  swipe_on_map(tab, body(32), body(25))
  expect tab.texts(css(".dam h2")) == ["Flank Dam"] and read_key(tab) == [0, 0, 3]
}
