// Helpers for tests that open the page and look at its picture.
import shading { Vec2, vec2 }
import test_tabs { BoundingBox, BrowserTab, TestColor, becomes_true, css, open_blank_tab, wait }
import ./draw/dams { Wall }
import ./game/playing { body, lower_heel }
import ./game/sites
import ./map/viewport { Viewport }

// Opens the page, and then turns drawing off, since the test's GPU is slow. If it's paused, the
// page shows just what's in a new World.
pub fn open_world(
  width: Int = 1100,
  height: Int = 720,
  is_paused: Bool = false,
  has_touch: Bool = false,
) -> BrowserTab {
  tab = open_blank_tab()
  tab.add_gpu()
  if has_touch { tab.add_touch_screen() }
  tab.resize(width, height)
  tab.set_frame_rate(10)
  tab.visit("/")
  if is_paused { tab.press("p") }
  redraw(tab)
  tab
}

pub fn redraw(tab: BrowserTab) {
  tab.set_gpu_drawing(true)
  wait(200ms)
  tab.set_gpu_drawing(false)
}

pub fn pixel_of(tab: BrowserTab, at: Vec2) -> (F64, F64) {
  pixel_in(tab.bounding_box(css("canvas")), at)
}

pub fn pixel_in(box: BoundingBox, at: Vec2) -> (F64, F64) {
  point = Viewport(F32(box.width / box.height)).to_canvas(at)
  (F64(point.x) * box.width, F64(point.y) * box.height)
}

pub fn color_on_map(tab: BrowserTab, at: Vec2) -> TestColor {
  (x, y) = pixel_of(tab, at)
  tab.color_at(css("canvas"), x, y)
}

pub fn is_water(color: TestColor) -> Bool { color.g > color.r + 25 and color.b > color.r + 25 }

// The colors at 25 places in a square of the map.
pub fn colors_around(tab: BrowserTab, center: Vec2, radius: F32) -> List<TestColor> {
  List.filled_by(
    25,
    k => color_on_map(tab, center + vec2(F32(k % 5 - 2), F32(k / 5 - 2)) * (radius / 2)),
  )
}

pub fn is_pale(color: TestColor) -> Bool { color.r > 150 and color.g > 150 and color.b > 140 }

pub fn point_on_map(tab: BrowserTab, at: Vec2) {
  (x, y) = pixel_of(tab, at)
  tab.point_at(css("canvas"), x, y)
}

pub fn drag_on_map(tab: BrowserTab, from: Vec2, to: Vec2) {
  point_on_map(tab, from)
  tab.pointer_down()
  point_on_map(tab, to)
  tab.pointer_up()
}

// Opens the page on a touch screen, paused.
pub fn open_phone(width: Int, height: Int) -> BrowserTab {
  open_world(width, height, is_paused: true, has_touch: true)
}

// A finger lands on whatever is on top at a pixel of the map, and lifts at another.
pub fn swipe(tab: BrowserTab, from: (F64, F64), to: (F64, F64)) {
  tab.finger_down(css("canvas"), from.0, from.1)
  if to != from { tab.finger_move(css("canvas"), to.0, to.1) }
  tab.finger_up()
}

pub fn swipe_on_map(tab: BrowserTab, from: Vec2, to: Vec2) {
  swipe(tab, pixel_of(tab, from), pixel_of(tab, to))
}

// `aside` is in pixels.
pub fn tap_on_map(tab: BrowserTab, at: Vec2, aside: (F64, F64) = (0.0, 0.0)) {
  (x, y) = pixel_of(tab, at)
  swipe(tab, (x + aside.0, y + aside.1), (x + aside.0, y + aside.1))
}

pub fn number_in(text: Str) -> Int {
  text.replace(",", "").replace(" MWh", "").to_int() else panic("{text} isn't a number")
}

// The power chart's key, in MWh.
pub fn read_key(tab: BrowserTab) -> List<Int> { tab.texts(css(".key dd")).map(number_in) }

// The MWh short that the advice gives, once the site is built and now.
pub fn read_trial(tab: BrowserTab) -> (Int, Int) {
  words = tab.texts(css(".advice"))[0].words().list()
  at = words.find("against") else panic("no site is being tried")
  (number_in(words[at - 3]), number_in(words[at + 1]))
}

pub fn take_down(tab: BrowserTab, names: [Str]) {
  for name in names {
    tab.click("{name} Dam")
    tab.click("Take it down")
  }
}

// Picks up the cloud over the tail, and keeps hold of it at another place.
pub fn hold_tail_cloud(tab: BrowserTab, over: Vec2) {
  point_on_map(tab, vec2(50, 330))
  tab.pointer_down()
  point_on_map(tab, over)
}

pub fn wait_until(tab: BrowserTab, time: Str) {
  expect becomes_true(300s, () => tab.texts(css("time")) == [time])
}

// Runs a paused world until the clock shows this time, and pauses it again.
pub fn run_until(tab: BrowserTab, time: Str) {
  tab.press("f")
  wait_until(tab, time)
  tab.press("p")
}

// Places on the wall of a dam at a reach, from one end to the other.
pub fn along_wall(at: Size) -> List<Vec2> {
  wall = Wall(at)
  List.filled_by(
    9,
    k => wall.at + wall.downstream.perpendicular() * (wall.half_width * F32(k - 4) / 4),
  )
}

// The arrow keys' pointer starts in the middle of the map, and moves this far for each press.
pub const first_key_place = vec2(800, 400)
const key_step: F32 = 25

pub fn nearest_key_place(at: Vec2) -> Vec2 {
  (at / key_step).map(steps => steps.round()) * key_step
}

// Presses the arrow keys, in a wide window, to go as near to a place as they can.
pub fn walk_on_map(tab: BrowserTab, edit at: Vec2, to: Vec2) {
  for (key, way) in [
    ("left", vec2(-1, 0)), ("right", vec2(1, 0)), ("up", vec2(0, -1)), ("down", vec2(0, 1)),
  ] {
    while (to - at).dot(way) > key_step / 2 {
      tab.press(key)
      at += way * key_step
    }
  }
}

// Builds Heel, Haunch, Back and Shoulder, which uses up the stone.
pub fn build_eight_dams(tab: BrowserTab) {
  for at in [lower_heel] + [37, 27, 16].map(hours => sites.on_body(hours)) {
    drag_on_map(tab, sites.place(at), sites.place(at))
  }
}

// From Tail, Belly and Throat, which takes every crew.
pub fn dig_three_tunnels(tab: BrowserTab) {
  for (from, to) in [(42, 37), (22, 16), (10, 3)] { drag_on_map(tab, body(from), body(to)) }
}

// A row of the open day book. They count from 1, at the top.
pub fn read_row(tab: BrowserTab, row: Size) -> List<Text> {
  tab.texts(css(".book tbody tr:nth-child({row}) > *"))
}

// The smallest windows in which labels and cards have to be in sight.
pub const small_windows: List<(Int, Int)> = [(375, 553), (568, 320), (740, 280)]

pub fn is_inside(box: BoundingBox, outer: BoundingBox) -> Bool {
  outer.x <= box.x
    and box.x + box.width <= outer.x + outer.width
    and outer.y <= box.y
    and box.y + box.height <= outer.y + outer.height
}
