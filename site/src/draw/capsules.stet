// The outline of the water, as a heap of overlapping capsules.
import shading { Quad, Vec2, mix }
import ../map/curves
import ../map/dragon { on_head, stretches }

// A line with round ends, whose radius changes evenly along it.
pub data Capsule { from: Vec2, to: Vec2, from_radius: F32, to_radius: F32 }

// How far inside it a place is. That's negative outside.
pub fn Capsule.depth(self, at: Vec2) -> F32 {
  along = curves.share_along(at, @from, @to)
  mix(@from_radius, @to_radius, along) - (at - @from.mix(@to, along)).length()
}

pub fn Capsule.quad(self, margin: F32) -> Quad {
  Quad.stroke(@from, @to, max(@from_radius, @to_radius) + margin)
}

// The river as it would be with no dams.
pub fn natural() -> List<Capsule> {
  stretches.flat_map(stretch => along_path(stretch.path, stretch.radii)) + head
}

pub fn along_path(path: [Vec2], radii: [F32]) -> List<Capsule> {
  List.filled_by(path.size - 1, k => Capsule {
    from: path[k],
    to: path[k + 1],
    from_radius: radii[k],
    to_radius: radii[k + 1],
  })
}

// The head is a lagoon, in which only the middle carries any current.
const head: List<Capsule> = skull() + fangs() + mane() + whiskers()

fn skull() -> List<Capsule> {
  taper([(-30, 0), (-5, -6), (22, -8)], 28, 35)
    + taper([(20, -10), (62, -12), (100, -20)], 28, 13)
    + taper([(100, -22), (108, -28), (104, -36)], 16, 7)
    + taper([(36, -32), (14, -44), (-14, -50)], 11, 2)
    + taper([(-12, 18), (22, 38), (62, 50), (100, 48)], 22, 5)
}

fn fangs() -> List<Capsule> {
  taper([(100, -12), (100, -2), (95, 8)], 6, 0.5)
    + taper([(78, -4), (77, 2), (75, 7)], 4, 0.5)
    + taper([(90, 48), (93, 38), (91, 29)], 4.5, 0.5)
    + taper([(70, 47), (71, 39), (70, 32)], 4, 0.5)
}

fn mane() -> List<Capsule> {
  taper([(56, 54), (46, 74), (26, 88)], 7, 0.5)
    + taper([(26, 44), (8, 68), (-20, 76)], 10, 0.5)
    + taper([(-4, 30), (-30, 54), (-62, 56)], 12, 0.5)
    + taper([(-22, -22), (-50, -46), (-84, -52)], 11, 0.5)
}

fn whiskers() -> List<Capsule> {
  taper([(112, -30), (132, -54), (118, -84), (84, -86), (62, -108), (72, -132)], 2.6, 0.7)
    + taper([(98, 50), (116, 70), (104, 100), (72, 112), (58, 138), (70, 158)], 2.6, 0.7)
}

// A curve through points on the head, which goes from one radius to another.
fn taper(points: [(F32, F32)], first: F32, last: F32) -> List<Capsule> {
  pieces = points.size * 4
  along_path(
    curves.through(points.map(((x, y)) => on_head(x, y)), pieces),
    List.filled_by(pieces + 1, k => mix(first, last, F32(k) / F32(pieces)) * dragon.head_scale),
  )
}
