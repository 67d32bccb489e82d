// The shape of the river. Its tail is in the mountains and its head is at the coast. Its legs and
// horns are tributaries, and its claws and spines are the brooks that bring rain from the hills.
import shading { Vec2, direction, mix, smoothstep, vec2 }
import ./curves

// The dragon fits in a map of this size, with y running south.
pub const map_size = vec2(1600, 800)
pub const body_hours = 48
pub const head_scale: F32 = 1.2

// Each reach is drawn as this many straight pieces.
pub const pieces_per_reach = 4

pub type Part = body | leg(Size) | brook

// Where a reach lies. `radii` are half its width at each point of `path`, and `below` is the number
// of the reach that it runs into. Rain soaks in at the head of each one that `is_spring`.
pub data Stretch {
  part: Part,
  path: List<Vec2>,
  radii: List<F32>,
  below: Size,
  hours_to_sea: Size,
  is_spring: Bool,
}

// These are in the same order as the Valley's reaches.
pub const stretches: List<Stretch> = from_the_hills_down(chart())

// The reaches of the body and the legs.
pub const channels: List<Size> =
  List.filled_by(stretches.size, at => Size(at)).filter(at => stretches[at].part != :brook)

// A place on the head, which faces along x from the middle of the skull.
pub fn on_head(x: F32, y: F32) -> Vec2 {
  vec2(1292, 268) + vec2(x, y).rotate(direction(0.16)) * head_scale
}

fn backbone() -> List<Vec2> {
  [
    vec2(150, 140), vec2(108, 250), vec2(112, 390), vec2(170, 515), vec2(275, 565),
    vec2(368, 505), vec2(388, 385), vec2(392, 262), vec2(455, 168), vec2(562, 148),
    vec2(650, 218), vec2(676, 340), vec2(684, 475), vec2(744, 592), vec2(860, 634),
    vec2(972, 582), vec2(1016, 468), vec2(1020, 350), vec2(1068, 255), vec2(1165, 228),
    on_head(-20, 2), on_head(42, 16), on_head(95, 14), on_head(135, 26), on_head(178, 16),
  ]
}

// The body swells behind the tail, and narrows to a tongue beyond the jaws.
fn body_radius(along: F32) -> F32 {
  mix(5 + 19 * smoothstep(-0.14, 0.38, along), 4.5, smoothstep(0.895, 0.945, along))
}

// While the chart is drawn, a stretch runs into one that's already in the list. The first is the
// mouth of the river, and the body is numbered up from there.
fn chart() -> List<Stretch> {
  var chart = List<Stretch>()
  tail = add_course(edit chart, :body, backbone(), body_hours, none, body_radius)
  add_fan(edit chart, tail, count: 5, length: 78, spread: 0.42)

  add_leg(edit chart, 0, 39, [vec2(232, 712), vec2(150, 668), vec2(128, 600)])
  add_leg(edit chart, 1, 34, [vec2(520, 612), vec2(478, 560), vec2(492, 478)])
  add_leg(edit chart, 2, 18, [vec2(905, 742), vec2(835, 722), vec2(762, 716), vec2(772, 668)])
  add_leg(edit chart, 3, 13, [vec2(1205, 490), vec2(1160, 535), vec2(1108, 590), vec2(1058, 572)])
  for at in 8..body_hours - 2 by 2 { add_spine(edit chart, at) }
  add_horn(edit chart, [on_head(-118, -118), on_head(-62, -92), on_head(-24, -46)])
  add_horn(edit chart, [on_head(-40, -142), on_head(-8, -98), on_head(0, -50)])
  chart
}

// Adds a river that runs through `points` and then into the head of `joins`, or into the sea. It
// returns the number of the river's highest stretch.
fn add_course(
  edit chart: List<Stretch>,
  part: Part,
  points: [Vec2],
  hours: Size,
  joins: Size?,
  radius: fn(F32) -> F32,
) -> Size {
  mouth = if joins is some(at) { [chart[at].path[0]] } else { List<Vec2>() }
  pieces = hours * pieces_per_reach
  line = curves.through(points + mouth, pieces)
  var below = joins
  for hour in reverse 0..hours {
    first = hour * pieces_per_reach
    chart.push(Stretch {
      part,
      path: line[first..=first + pieces_per_reach],
      radii: List.filled_by(pieces_per_reach + 1, k => radius(F32(first + k) / F32(pieces))),
      below: below else 0,
      hours_to_sea: if below is some(at) { chart[at].hours_to_sea + 1 } else { 1 },
      is_spring: part == :brook and hour == 0,
    })

    below = chart.size - 1
  }

  chart.size - 1
}

fn add_leg(edit chart: List<Stretch>, number: Size, joins: Size, points: [Vec2]) {
  ankle =
    add_course(edit chart, :leg(number), points, 4, joins, along => mix(7.5, 17, along * along))
  add_fan(edit chart, ankle, count: 4, length: 48, spread: 0.72)
}

// Brooks that spread out beyond the top of a river, as claws or as the tuft of the tail.
fn add_fan(edit chart: List<Stretch>, joins: Size, count: Size, length: F32, spread: F32) {
  base = chart[joins].path[0]
  outward = chart[joins].heading(0) * -length
  for k in 0..count {
    angle = (F32(k) - F32(count - 1) / 2) * spread
    knuckle = base + outward.rotate(direction(angle)) * 0.6
    tip = knuckle + outward.rotate(direction(angle + 0.65)) * (0.5 - angle * angle * 0.06)
    _ = add_course(edit chart, :brook, [tip, knuckle], 1, joins, along => mix(0.8, 6, along.sqrt()))
  }
}

fn add_spine(edit chart: List<Stretch>, joins: Size) {
  (base, radius) = (chart[joins].path[0], chart[joins].radii[0])
  forward = chart[joins].heading(0) * (radius + 12)
  up = -forward.perpendicular()
  points = [base + up * 1.7 - forward * 1.1, base + up * 1.15 - forward * 0.25]
  _ = add_course(edit chart, :brook, points, 1, joins, along => mix(0.6, radius * 0.9, along))
}

fn add_horn(edit chart: List<Stretch>, points: [Vec2]) {
  top = add_course(edit chart, :brook, points, 3, 3, along => mix(1, 11, along))
  fork = chart[top - 1].path[0]
  tine = [fork + vec2(-46, 10), fork + vec2(-22, 9)]
  _ = add_course(edit chart, :brook, tine, 1, top - 1, along => mix(0.8, 4, along))
}

// Numbers the stretches so that water always runs to a higher number, and last of all to the sea.
fn from_the_hills_down(chart: [Stretch]) -> List<Stretch> {
  order = List.filled_by(chart.size, at => Size(at)).sorted_by(at => -chart[at].hours_to_sea)
  order.map(at => Stretch {
    ..chart[at],
    below: if at == 0 {
      chart.size
    } else {
      order.find(chart[at].below) else panic("no such reach")
    },
  })
}

// In these, `along` runs from 0 at the head of the stretch to 1 at its foot.
pub fn Stretch.point(self, along: F32) -> Vec2 {
  (piece, share) = piece_at(along)
  @path[piece].mix(@path[piece + 1], share)
}

pub fn Stretch.radius(self, along: F32) -> F32 {
  (piece, share) = piece_at(along)
  mix(@radii[piece], @radii[piece + 1], share)
}

pub fn Stretch.heading(self, along: F32) -> Vec2 {
  (@point(min(along + 0.2, 1)) - @point(max(along - 0.2, 0))).normalize_or_zero()
}

fn piece_at(along: F32) -> (Size, F32) {
  scaled = along * pieces_per_reach
  piece = scaled.to_int_clamped(0, pieces_per_reach - 1)
  (piece, scaled - F32(piece))
}
