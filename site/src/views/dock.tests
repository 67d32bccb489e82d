import test_tabs { BrowserTab, css, open_blank_tab, wait }
import ../game/outlook { Outlook }
import ../game/playing { body, tail_hills }
import ../game/world { World }
import ../looking {
  hold_tail_cloud, number_in, open_world, point_on_map, read_key, read_row, read_trial, run_until,
  take_down,
}

with test_tabs

test "the dock shows the world as it opens" {
  set_time_limit(480s)
  tab = open_world()
  world = World()
  expect tab.texts(css("time")) == ["Day 1, 16:00"]
  expect tab.texts(css(".now")) == ["{world.towns.supply} of 832 MW now"]
  percent = world.towns.supply * 100 / 832
  expect tab.texts(css(".people")) == ["80,000 people, {percent}% of today's need met"]
  expect tab.texts(css(".name")) == ["Tail", "Flank", "Belly", "Throat"]
  expect tab.texts(css(".ledger dt")) == ["stored", "traveling", "at sea"]
  expect tab.texts(css(".turns li")) == ["0", "1", "2", "3", "4", "5+"]
  expect tab.texts(css(".ledger dd")).map(number_in)[1..]
    == [world.valley.traveling(), world.valley.at_sea]

  // Supper is the tallest bar, and the others are in proportion to it.
  power = Outlook(world).power
  (demand, supply) = (tab.bounding_boxes(css(".demand")), tab.bounding_boxes(css(".supply")))
  for ahead in 0..24 {
    expect (demand[ahead].height / demand[3].height * 1600.0 - F64(power[ahead].demand)).abs() < 5.0
    expect (supply[ahead].height / demand[3].height * 1600.0 - F64(power[ahead].supply)).abs() < 5.0
  }
}

test "the chart of releases has a dot for each hour, and lines that take as long as the river does" {
  set_time_limit(480s)
  tab = open_world(is_paused: true)
  flows = Outlook(World()).rows.flat_map(row => row.flows)
  dots = tab.bounding_boxes(css(".used"))
  expect dots.size == 4 * 25
  for k, flow in flows {
    expect (dots[k].width / dots[0].width - (F64(flow.used) / F64(flows[0].used)).sqrt()).abs()
      < 0.05
  }

  hour_width = dots[1].x + dots[1].width / 2.0 - dots[0].x - dots[0].width / 2.0
  hours = tab.bounding_boxes(css(".releases line")).map(line => (line.width / hour_width).round())
  expect hours == List.filled(8, 10.0) + List.filled(4, 12.0)
}

test "the clock obeys the speed buttons, and the water always adds up" {
  set_time_limit(480s)
  tab = open_world()
  tab.click("Fast")
  wait(3s)
  tab.click("Pause")
  expect tab.texts(css("time")) == ["Day 2, 01:00"]
  wait(5s)
  expect tab.texts(css("time")) == ["Day 2, 01:00"]
  tab.click("Play")
  wait(4s)
  expect tab.texts(css("time")) == ["Day 2, 03:00"]
  rained = number_in(tab.texts(css(".ledger small"))[0])
  expect rained > World().valley.rained and tab.texts(css(".ledger dd")).sum(number_in) == rained
}

// The heights of the supply and then of the three causes in one bar, in MW, given its demand. It
// checks that they stand on one another.
fn read_bar(tab: BrowserTab, ahead: Size, demand: Int) -> List<Int> {
  whole = tab.bounding_boxes(css(".demand"))[ahead]
  parts = ["supply", "cause-water_saved", "cause-empty_lakes", "cause-few_turbines"].map(
    name => tab.bounding_boxes(css(".power .{name}"))[ahead]
  )
  var top = whole.y + whole.height
  for part in parts {
    top -= part.height
    expect part.height == 0.0 or (part.y - top).abs() < 0.05
  }

  parts.map(part => (part.height / whole.height * F64(demand)).round().to_int_clamped(0, 9000))
}

test "the key and the remedy follow the booked hours, and this hour's bar stays as it was" {
  set_time_limit(480s)
  tab = open_world(is_paused: true)
  expect tab.texts(css(".key dt")) == ["too few turbines", "empty lakes", "water saved"]
  expect read_key(tab) == [0, 0, 2854] and read_bar(tab, 0, 832) == [830, 2, 0, 0]
  expect tab.texts(css(".remedy")) == ["Make rain over the hills."]

  take_down(tab, ["Tail", "Flank", "Belly", "Throat"])
  expect read_key(tab) == [20_224, 0, 0] and read_bar(tab, 0, 832) == [830, 2, 0, 0]
  expect read_bar(tab, 3, 1600) == [0, 0, 0, 1600]
  expect tab.texts(css(".remedy")) == ["Build a dam."]
}

test "after a week of rain on four dams, the towns are short only of turbines" {
  set_time_limit(480s)
  tab = open_world(is_paused: true)
  hold_tail_cloud(tab, over: tail_hills)
  run_until(tab, "Day 8, 16:00")
  expect tab.has_text(css(".people"), "110,000 people")
  expect read_key(tab) == [2000, 0, 0] and read_bar(tab, 3, 2200) == [1600, 0, 0, 600]
  expect tab.texts(css(".remedy")) == ["Build a dam or dig a tunnel."]
}

// ## The switch
// These are about how it's worked, and what the dock then shows. Good plans are tested in
// rules/planner.tests and in whole_games.

const switch = "Spend it today"

// The water saved in the bars for 20:00 to 23:00 on Day 1, once the clock shows 20:00.
fn saved_this_evening(tab: BrowserTab) -> List<Int> {
  List.filled_by(4, ahead => {
    demand = [1472, 1184, 832, 576][ahead]
    bar = read_bar(tab, ahead, demand)
    expect bar[0] + bar[1] >= demand and bar[2..] == [0, 0]
    bar[1]
  })
}

// The first row of the day book, from the day to the three causes.
fn read_last_day(tab: BrowserTab) -> List<Text> {
  tab.press("d")
  row = read_row(tab, 1)
  tab.click("Close the day book")
  row[..7]
}

test "the switch meets the rest of today at once, leaves this hour alone, and goes off at midnight" {
  set_time_limit(480s)
  tab = open_world(is_paused: true)
  run_until(tab, "Day 1, 20:00")
  (thrifty, key, now) = (saved_this_evening(tab), read_key(tab), tab.texts(css(".now, .people")))
  expect not tab.is_checked(switch) and thrifty[0] == 212 and thrifty[1..].sum() == 352
  tab.press("s")
  expect tab.is_checked(switch) and saved_this_evening(tab) == [212, 0, 0, 0]
  expect read_key(tab) != key and tab.texts(css(".now, .people")) == now
  tab.click(switch)
  expect not tab.is_checked(switch) and saved_this_evening(tab) == thrifty

  // S works while the switch has the focus, too.
  tab.press("s")
  for (time, demand) in [("21:00", 1184), ("22:00", 832), ("23:00", 576)] {
    run_until(tab, "Day 1, {time}")
    expect tab.is_checked(switch) and read_bar(tab, 0, demand)[0] >= demand
  }

  run_until(tab, "Day 2, 00:00")
  expect not tab.is_checked(switch) and tab.count(css(".spending")) == 0
  expect read_last_day(tab) == ["Day 1", "80,000", "90%", "no change", "0", "0", "854"]
}

// Day 1's row, and the sizes of all that's in the charts as Day 2 begins.
fn read_midnight(spends_at_23: Bool) -> (List<Text>, List<F64>) {
  tab = open_world(is_paused: true)
  run_until(tab, "Day 1, 23:00")
  if spends_at_23 { tab.click(switch) }
  expect tab.is_checked(switch) == spends_at_23
  run_until(tab, "Day 2, 00:00")
  expect not tab.is_checked(switch)
  sizes = tab.bounding_boxes(css(".power rect, .releases circle")).map(box => box.height)
  row = read_last_day(tab)
  tab.close()
  (row, sizes)
}

test "turning the switch on at 23:00 changes neither that day nor the next" {
  set_time_limit(480s)
  (row, sizes) = read_midnight(true)
  expect row[2] == "86%" and (row, sizes) == read_midnight(false)
}

test "spending is no cure for too few turbines" {
  set_time_limit(480s)
  tab = open_world(is_paused: true)
  hold_tail_cloud(tab, over: tail_hills)
  run_until(tab, "Day 8, 00:00")
  tab.press("s")
  expect tab.is_checked(switch) and read_bar(tab, 19, 2200) == [1600, 0, 0, 600]
  expect tab.texts(css(".remedy")) == ["Build a dam or dig a tunnel."]
  run_until(tab, "Day 9, 00:00")
  tab.pointer_up()
  expect read_last_day(tab) == ["Day 8", "110,000", "92%", "no change", "2,000", "0", "0"]
}

test "with no dams, the switch goes on and the key stays as it was" {
  set_time_limit(480s)
  tab = open_world(is_paused: true)
  take_down(tab, ["Tail", "Flank", "Belly", "Throat"])
  tab.press("s")
  expect tab.is_checked(switch) and read_key(tab) == [20_224, 0, 0]
}

test "a site that's being tried follows the switch, and building there leaves it on" {
  set_time_limit(480s)
  tab = open_world(is_paused: true)
  run_until(tab, "Day 1, 20:00")
  point_on_map(tab, body(16))
  thrifty = read_trial(tab)
  tab.press("s")
  (once_built, now) = read_trial(tab)
  expect now == read_key(tab).sum() and now != thrifty.1 and once_built != thrifty.0
  tab.pointer_down()
  tab.pointer_up()
  expect tab.is_visible("Shoulder Dam") and read_key(tab).sum() == once_built
  expect tab.is_checked(switch) and saved_this_evening(tab) == [212, 0, 0, 0]
}

// ## Small windows

fn is_in_view(tab: BrowserTab, selector: Str) -> Bool {
  dock = tab.bounding_box(css(".dock"))
  tab.bounding_boxes(css(selector))
    .all(box => dock.x <= box.x and box.x + box.width <= dock.x + dock.width + 0.5)
}

test "in a narrow window, arrows bring each part of the dock into view" {
  set_time_limit(480s)
  tab = open_blank_tab()
  tab.set_reduced_motion(true)
  tab.resize(1100, 720)
  tab.visit("/")
  expect not tab.is_visible("Scroll the dock right")
  tab.resize(390, 664)
  wait(200ms)
  expect is_in_view(tab, ".open-book") and not is_in_view(tab, ".key")
  for part in [".power, .key div, .remedy", ".releases", ".ledger dl"] {
    expect tab.count(css(".spent:last-child")) == 0
    tab.click("Scroll the dock right")
    wait(1s)
    expect is_in_view(tab, part)
  }

  expect tab.count(css(".spent:last-child")) == 1
  tab.click("Scroll the dock left")
  wait(1s)
  expect not is_in_view(tab, ".ledger dl") and not tab.overflows_horizontally(css("html"))
}

test "in a window that's low too, the key has its own stop, and takes no room from the map" {
  tab = open_blank_tab()
  tab.set_reduced_motion(true)
  tab.resize(390, 600)
  tab.visit("/")
  expect tab.bounding_box(css(".dock")).height < 112.0
  for part in [".power", ".key div, .remedy", ".releases", ".ledger dl"] {
    tab.click("Scroll the dock right")
    wait(1s)
    expect is_in_view(tab, part)
  }
}

test "the map keeps its size when the remedy goes, and on a phone a trial fits above it" {
  set_time_limit(480s)
  tab = open_world(390, 664, is_paused: true)
  map = tab.bounding_box(css("canvas"))
  point_on_map(tab, body(16))
  expect tab.has_text(css(".advice"), "against 2,854 now")
  expect tab.bounding_box(css(".advice span")).height <= map.y
  tab.pointer_down()
  tab.pointer_up()
  expect not tab.is_visible("Make rain over the hills.") and tab.bounding_box(css("canvas")) == map
}

test "on a phone, the switch is in reach without scrolling, and takes no room from the map" {
  tab = open_blank_tab()
  tab.resize(390, each(664, 600))
  tab.visit("/")
  (map, label) = (tab.bounding_box(css("canvas")), tab.bounding_box(css(".spend")))
  dock = tab.bounding_box(css(".dock"))
  expect is_in_view(tab, ".spend") and label.y + label.height <= dock.y + dock.height
  expect label.height >= 28.0 and label.width >= 100.0
  tab.click(css(".spend"))
  expect tab.is_checked(switch) and tab.count(css(".spending")) == 1
  expect tab.bounding_box(css("canvas")) == map
}
