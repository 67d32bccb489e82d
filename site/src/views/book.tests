import test_tabs { BrowserTab, css, role, wait }
import ../game/playing { open_sea, tail_hills }
import ../looking { hold_tail_cloud, number_in, open_world, read_row, run_until, wait_until }

with test_tabs

fn read_days(tab: BrowserTab) -> List<Text> { tab.texts(css(".book tbody tr > :first-child")) }

// The dock's counts: all the rain, what's at sea, and what's stored or traveling.
fn read_ledger(tab: BrowserTab) -> List<Int> {
  parts = tab.texts(css(".ledger dd")).map(number_in)
  [parts.sum(), parts[2], parts[0] + parts[1]]
}

test "the book is empty until midnight, and then has the first day as the dock showed it" {
  set_time_limit(480s)
  tab = open_world(is_paused: true)
  opening = read_ledger(tab)
  tab.click("Fast")
  tab.click("Day book")
  expect tab.has_text(role(:dialog), "No day has finished yet.")

  // The world runs on behind it.
  wait_until(tab, "Day 1, 23:00")
  people = tab.texts(css(".people strong"))
  expect read_days(tab).is_empty()
  wait_until(tab, "Day 2, 00:00")
  expect read_days(tab) == ["Day 1"]
  expect tab.texts(css(".book thead th")) == [
    "Day", "People", "Need met", "Towns then", "Too few turbines", "Empty lakes", "Water saved",
    "Spilled", "Short hours", "Rain", "To the sea", "Stored or traveling",
  ]
  row = read_row(tab, 1)
  expect row[1..4] == ["80,000", people[1], "no change"]
  expect row[9..].map(number_in) == List.filled_by(3, k => read_ledger(tab)[k] - opening[k])

  tab.click("Close the day book")
  expect tab.count(role(:dialog)) == 0
}

test "with nothing touched, the towns grow after Day 2, and hold their size after Day 3" {
  set_time_limit(480s)
  tab = open_world(is_paused: true)
  run_until(tab, "Day 5, 00:00")
  tab.press("d")
  expect read_row(tab, 3)
    == ["Day 2", "80,000", "95%", "grew", "0", "12", "920", "35", "0", "751", "704", "+47"]
  expect read_row(tab, 2)
    == ["Day 3", "90,000", "86%", "no change", "384", "290", "2,322", "7", "0", "620", "698", "-78"]
}

test "a drought's day has its short hours, and its water adds up" {
  set_time_limit(480s)
  tab = open_world(is_paused: true)
  hold_tail_cloud(tab, over: open_sea)
  run_until(tab, "Day 6, 00:00")
  tab.press("d")
  row = read_row(tab, 1)
  expect (row[0], row[3], row[7], row[8]) == ("Day 5", "shrank", "0", "24")
  [turbines, lakes, saved] = row[4..7].map(number_in) else panic("there aren't three causes")
  expect turbines == 0 and saved > lakes
  [rain, to_sea, held] = row[9..].map(number_in) else panic("there aren't three counts")
  expect rain == to_sea + held and rain > 24 * 90
}

test "a full book runs from Day 31 down to Day 2, and all of it can be read on a phone" {
  set_time_limit(900s)
  tab = open_world(is_paused: true)
  tab.set_frame_rate(4)
  hold_tail_cloud(tab, over: tail_hills)
  run_until(tab, "Day 32, 00:00")
  tab.press("d")
  expect read_days(tab) == List.filled_by(30, k => "Day {31 - k}")
  expect read_row(tab, 1)[1..7] == ["110,000", "92%", "no change", "2,000", "0", "0"]
  expect number_in(read_row(tab, 1)[7]) > 1000 and read_row(tab, 30)[3] == "grew"

  tab.resize(390, 664)
  wait(300ms)
  expect not tab.overflows_horizontally(css(".days"))
  tab.scroll_by(css(".days"), 0.0, 20_000.0)
  wait(300ms)
  last_row = tab.bounding_boxes(css(".book tbody tr:last-child > *"))
  expect last_row.size == 12
  for cell in last_row {
    expect 0.0 <= cell.x <= 390.0 - cell.width and 0.0 <= cell.y <= 664.0 - cell.height
  }
}
