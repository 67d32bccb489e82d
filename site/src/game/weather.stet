// Clouds. Each roams about its own part of the hills, and rains on and off, unless it's dragged.
import math { tau }
import shading { Vec2, direction, exp, mix, noise, random, smoothstep, vec2 }
import ../map/coast
import ../map/dragon { stretches }
import ../rules/valley { Valley, has_only_rained }

pub const shower_radius: F32 = 62

// A cloud appears this far up the screen from the ground that it rains on.
pub const altitude: F32 = 78

// In parcels an hour, from a cloud whose wetness is 1.
const downpour: F32 = 90

// Where each cloud belongs, and how wet it is there on average.
const haunts: List<(Vec2, F32)> = [
  (vec2(160, 225), 0.17),
  (vec2(380, 670), 0.07),
  (vec2(800, 280), 0.04),
  (vec2(1020, 720), 0.04),
]

// `at` is the place on the ground that it rains on, and `wetness` runs from 0 to 1. `lingers` is
// the hours for which it stays where it was let go, and `owed` is the part of a parcel that's to
// fall.
pub data Cloud { at: Vec2, wetness: F32, lingers: F32 = 0, owed: F32 = 0 }

pub type Weather {
  pub readonly clouds: List<Cloud>,
  pub readonly held: Size? = none,
  grip: Vec2 = Vec2.zero(),
}

pub fn Weather.new() -> Weather {
  Weather { clouds: haunts.map(((at, wetness)) => Cloud { at, wetness }) }
}

// Draws the nearest cloud to a place, and makes it pour until it's let go.
pub fn Weather.hold(edit self, at: Vec2) {
  @grip = at
  if @held is not none { return }
  numbers = List.filled_by(@clouds.size, number => Size(number))
  @held = numbers.min_by(number => (@clouds[number].at - at).length())
}

pub fn Weather.let_go(edit self) { @held = none }

// A held cloud keeps up with the hand in real time, even while the world is paused.
pub fn Weather.follow_hand(edit self, seconds: F32) {
  edit cloud = @clouds[@held else return]
  cloud.at = cloud.at.mix(@grip, 1 - exp(-seconds * 9))
  cloud.wetness = mix(cloud.wetness, 1, 1 - exp(-seconds * 4))
  cloud.lingers = 10
}

// `now` and `hours` are the time, and how much of it has just passed.
pub fn Weather.pass(edit self, edit valley: Valley, now: F32, hours: F32) {
  claim has_only_rained(valley, old valley)

  for number, edit cloud in @clouds {
    if @held != number { cloud.roam(number, now, hours) }
    cloud.owed += cloud.wetness * downpour * hours
    while cloud.owed >= 1 {
      cloud.owed -= 1
      drop_parcel(edit valley, cloud.at)
    }
  }
}

fn Cloud.roam(edit self, number: Size, now: F32, hours: F32) {
  (home, usual_wetness) = haunts[number]
  lane = F32(number) * 10
  spell = smoothstep(0.25, 0.75, noise(vec2(now / 17, lane + 5)))
  @wetness = mix(@wetness, usual_wetness * mix(0.35, 1.65, spell), 1 - exp(-hours * 0.35))
  @lingers = max(@lingers - hours, 0)
  if @lingers > 0 { return }

  stray = vec2(noise(vec2(now / 19, lane)) - 0.5, noise(vec2(now / 23, lane + 2)) - 0.5)
  way = (home + stray * vec2(300, 180) - @at) * 0.25
  @at += way * (hours * min(1, 22 / max(way.length(), 1)))
}

// A parcel lands somewhere under the cloud, and on land it drains to the nearest spring.
fn drop_parcel(edit valley: Valley, center: Vec2) {
  luck = valley.rained *% 2
  at = center + direction(random(luck) * tau) * (random(luck +% 1).sqrt() * shower_radius)
  if coast.offshore(at) > 0 {
    valley.rain_on_sea()
  } else {
    valley.rain_on_hill(nearest_spring(at))
  }
}

const springs: List<Size> =
  List.filled_by(stretches.size, at => Size(at)).filter(at => stretches[at].is_spring)

fn nearest_spring(at: Vec2) -> Size {
  springs.min_by(spring => (stretches[spring].path[0] - at).length_squared())
    else panic("the dragon has no springs")
}
