// Helpers for tests that play the game, on the page or off it.
import shading { Vec2, vec2 }
import ../map/dragon { stretches }
import ../rules/valley { Valley }
import ./sites
import ./weather { Weather }
import ./world { World, seconds_per_hour }

// ## Places

// The place on the map where the body is this many hours from the sea.
pub fn body(hours_to_sea: Size) -> Vec2 { sites.place(sites.on_body(hours_to_sea)) }

fn on_leg(number: Size, hours_to_sea: Size) -> Size {
  stretches.find_where(at => at.part == :leg(number) and at.hours_to_sea == hours_to_sea)
    else panic("the leg isn't that long")
}

// Each leg has two sites.
pub const upper_heel = on_leg(0, 43)
pub const lower_heel = on_leg(0, 42)
pub const upper_spur = on_leg(1, 38)

// A valley with no water, and dams on the body at these hours from the sea.
pub fn with_dams(hours: [Size]) -> Valley {
  var valley = sites.dry_valley()
  for at in hours.map(sites.on_body) {
    valley.build_dam(at, sites.site_at(at) else panic("no dam can stand there"))
  }

  valley
}

// ## Rain

// The tail's cloud floods the river from the first of these, and leaves it dry from the second.
pub const tail_hills = vec2(170, 120)
pub const open_sea = vec2(1580, 700)

const tip_of_tail = vec2(150, 140)

// Brings the cloud that's held, or else the nearest, all the way to a place, and keeps hold of it.
pub fn pour(edit weather: Weather, over: Vec2) {
  weather.hold(over)
  weather.follow_hand(5)
}

// The same for the tail's cloud, even if another is nearer.
pub fn pour_tail_cloud(edit weather: Weather, over: Vec2) {
  weather.hold(tip_of_tail)
  pour(edit weather, over)
}

pub fn with_tail_cloud(over: Vec2) -> World {
  var world = World()
  pour_tail_cloud(edit world.weather, over)
  world
}

// ## Time

pub fn run_for(edit world: World, hours: Size) {
  for _ in 0..hours { world.pass(1) }
}

// The hours that go by in one frame at Fast, at 10 frames a second.
pub const fast_frame = F32(0.1) * 6 / seconds_per_hour

// The MWh that the hours from 01:00 to 23:00 are booked to be short, while it's midnight.
pub fn short_today(world: World) -> Int {
  world.coming_shortfalls()[..23].sum(unmet => unmet.total())
}
