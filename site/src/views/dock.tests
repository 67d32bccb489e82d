import test_tabs { css, wait }
import ../game/outlook { Outlook }
import ../game/world { World }
import ../looking { open_world }

with test_tabs

fn number_in(text: Str) -> Int {
  text.replace(",", "").to_int() else panic("{text} isn't a number")
}

test "the dock shows the world as it opens" {
  set_time_limit(480s)
  tab = open_world()
  world = World()
  expect tab.texts(css("time")) == ["Day 1, 16:00"]
  expect tab.texts(css(".now")) == ["{world.towns.supply} of 832 MW now"]
  percent = world.towns.supply * 100 / 832
  expect tab.texts(css(".people")) == ["80,000 people, {percent}% of today's need met"]
  expect tab.texts(css(".name")) == ["Tail", "Flank", "Belly", "Throat"]
  expect tab.texts(css(".ledger dt")) == ["stored", "traveling", "at sea"]
  expect tab.texts(css(".ledger dd")).map(number_in)[1..]
    == [world.valley.traveling(), world.valley.at_sea]

  // Supper is the tallest bar, and the others are in proportion to it.
  power = Outlook(world).power
  (demand, supply) = (tab.bounding_boxes(css(".demand")), tab.bounding_boxes(css(".supply")))
  for ahead in 0..24 {
    expect (demand[ahead].height / demand[3].height * 1600.0 - F64(power[ahead].demand)).abs() < 5.0
    expect (supply[ahead].height / demand[3].height * 1600.0 - F64(power[ahead].supply)).abs() < 5.0
  }
}

test "the chart of releases has a dot for each hour, and lines that take as long as the river does" {
  set_time_limit(480s)
  tab = open_world(is_paused: true)
  flows = Outlook(World()).rows.flat_map(row => row.flows)
  dots = tab.bounding_boxes(css(".used"))
  expect dots.size == 4 * 25
  for k, flow in flows {
    expect (dots[k].width / dots[0].width - (F64(flow.used) / F64(flows[0].used)).sqrt()).abs()
      < 0.05
  }

  hour_width = dots[1].x + dots[1].width / 2.0 - dots[0].x - dots[0].width / 2.0
  hours = tab.bounding_boxes(css(".releases line")).map(line => (line.width / hour_width).round())
  expect hours == List.filled(8, 10.0) + List.filled(4, 12.0)
}

test "the clock obeys the speed buttons, and the water always adds up" {
  set_time_limit(480s)
  tab = open_world()
  tab.click("Fast")
  wait(3s)
  tab.click("Pause")
  expect tab.texts(css("time")) == ["Day 2, 01:00"]
  wait(5s)
  expect tab.texts(css("time")) == ["Day 2, 01:00"]
  tab.click("Play")
  wait(4s)
  expect tab.texts(css("time")) == ["Day 2, 03:00"]
  rained = number_in(tab.texts(css(".ledger small"))[0])
  expect rained > World().valley.rained and tab.texts(css(".ledger dd")).sum(number_in) == rained
}
