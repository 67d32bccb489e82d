// What the dams make and what the towns want, in megawatts.
import ./gates { Release, hours_in_day }
import ./valley { Valley }

// Demand in each hour from midnight on, as a percentage of the peak at supper.
const daily_shape: [Int; 24] = [
  26, 22, 20, 20, 22, 32, 58, 84, 80, 56, 44, 44,
  52, 46, 40, 42, 52, 74, 96, 100, 92, 74, 52, 36,
]

// `hour` counts from the first midnight.
pub fn demand(peak: Size, hour: Size) -> Int { peak * daily_shape[hour % hours_in_day] / 100 }

pub fn hours_to_sea(valley: Valley, from: Size) -> Size {
  var at = from, hours = 0
  while at < valley.reaches.size {
    at = valley.reaches[at].below
    hours += 1
  }

  hours
}

// The land falls evenly toward the sea, so a tunnel adds to its dam's drop for each hour that it
// brings the water nearer.
pub fn tunnel_drop(valley: Valley, at: Size, outlet: Size) -> Int {
  valley.reaches[at].site().drop + max(hours_to_sea(valley, at) - hours_to_sea(valley, outlet), 0)
}

// What the dam at a reach makes from a release.
pub fn output(valley: Valley, at: Size, release: Release) -> Int {
  by_dam = (release.minimum + release.turbine) * valley.reaches[at].site().drop
  outlet = valley.reaches[at].outlet() else return by_dam
  by_dam + release.tunnel * tunnel_drop(valley, at, outlet)
}
