// What the pointer does to the world. There are no tools to choose, since a press does whatever
// suits the thing that it lands on.
import shading { Vec2 }
import ../map/dragon { channels }
import ./sites { Refusal }
import ./weather
import ./world { World }

// How near the pointer has to be to each kind of thing, and how far it moves before it's dragging.
const dam_reach: F32 = 40
const cloud_reach: F32 = 44
const river_reach: F32 = 42
const drag_distance: F32 = 14

// A cloud's `offset` goes from the pointer to the ground that it rains on.
pub type Aim = dam(Size) | cloud(offset: Vec2) | river(Size) | hills

pub type Hand =
  | away
  | hovering(Aim)
  | pressing(Aim, from: Vec2)
  | raining(offset: Vec2)
  | digging(dam: Size, to: Vec2)

// Something to build.
pub type Work = dam(Size) | tunnel(dam: Size, outlet: Size)

pub fn Work.build(self, edit world: World) {
  match self {
    :dam(at) => world.build_dam(at)
    :tunnel(dam, outlet) => world.dig_tunnel(dam, outlet)
  }
}

// The reach whose dam it's about.
fn Work.at(self) -> Size {
  match self {
    :dam(at) | :tunnel(at, _) => at
  }
}

// What a click here, or the end of this drag, would try to build.
pub fn Hand.work(self) -> Work? {
  match self {
    :hovering(:river(at)) | :pressing(:river(at), _) => :dam(at)
    :digging(dam, to) => :tunnel(dam, outlet: try outlet_near(to))
    else => none
  }
}

// `down` is the way on the map that's down on the screen, which says where the clouds appear.
pub fn aim_at(world: World, at: Vec2, down: Vec2) -> Aim {
  if nearest(sites.dams(world.valley), at, dam_reach) is some(dam) { return :dam(dam) }
  for cloud in world.weather.clouds {
    if (cloud.at - down * weather.altitude - at).length() < cloud_reach {
      return :cloud(cloud.at - at)
    }
  }

  // Of the places within reach, one where a dam can go is better than a nearer one where it can't.
  open = channels
    .filter(reach => (sites.place(reach) - at).length() < river_reach + 20)
    .filter(reach => sites.refuse_dam(world.valley, reach) is none)
  closest = nearest(channels, at, river_reach) else return :hills
  :river(open.min_by(reach => (sites.place(reach) - at).length()) else closest)
}

// The reach that a tunnel would come out in, if it were dug to here.
pub fn outlet_near(at: Vec2) -> Size? { nearest(channels, at, river_reach * 1.5) }

fn nearest(reaches: [Size], at: Vec2, within: F32) -> Size? {
  reaches
    .filter(reach => (sites.place(reach) - at).length() < within)
    .min_by(reach => (sites.place(reach) - at).length())
}

pub fn Hand.press(edit self, edit world: World, at: Vec2, down: Vec2) {
  @leave(edit world)
  self = match aim_at(world, at, down) {
    :hills => :raining(Vec2.zero())
    :cloud(offset) => :raining(offset)
    aim => :pressing(aim, from: at)
  }

  @move(edit world, at, down)
}

// A press that has gone less far than `slip` isn't a drag, however far that is on the map.
pub fn Hand.move(edit self, edit world: World, at: Vec2, down: Vec2, slip: F32 = 0) {
  self = match self {
    :away | :hovering(_) => :hovering(aim_at(world, at, down))
    :pressing(_, from) if (at - from).length() < max(drag_distance, slip) => return
    :pressing(:dam(dam), _) | :digging(dam, _) => :digging(dam, to: at)
    :pressing(_, _) => :raining(Vec2.zero())
    :raining(offset) => :raining(offset)
  }

  if self is :raining(offset) { world.weather.hold(at + offset) }
}

// Finishes what the press began, and returns the dam that it was about, if any. It fails with a
// Refusal if that can't be built.
pub fn Hand.lift(edit self, edit world: World) -> Size? {
  gesture = self
  @leave(edit world)
  match gesture {
    :pressing(:dam(dam), _) => dam
    // A drag that comes back to its dam is only a click on it.
    :digging(dam, to) if outlet_near(to) == dam => dam
    :pressing(:river(_), _) | :digging(_, _) => {
      work = gesture.work() else fail Refusal.no_outlet
      work.build(edit world)
      work.at()
    }
    else => none
  }
}

// Drops whatever was begun.
pub fn Hand.leave(edit self, edit world: World) {
  world.weather.let_go()
  self = :away
}
