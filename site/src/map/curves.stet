// Smooth lines on the map.
import shading { Vec2, saturate }

const samples_per_span = 16

// A smooth curve through the given points, cut into `pieces` of equal length.
pub fn through(points: [Vec2], pieces: Size) -> List<Vec2> {
  require points.size >= 2 and pieces >= 1

  fine = List.filled_by(
    (points.size - 1) * samples_per_span + 1,
    k => spline_at(points, F32(k) / F32(samples_per_span)),
  )
  var lengths: List<F32> = [0]
  for k in 1..fine.size {
    lengths.push(lengths[k - 1] + (fine[k] - fine[k - 1]).length())
  }

  List.filled_by(pieces + 1, piece => {
    wanted = lengths[fine.size - 1] * F32(piece) / F32(pieces)
    after = lengths.partition_point(length => length < wanted).clamp(1, fine.size - 1)
    share = (wanted - lengths[after - 1]) / (lengths[after] - lengths[after - 1])
    fine[after - 1].mix(fine[after], share)
  })
}

// A Catmull-Rom spline, which is at `points[k]` when `along` is k.
fn spline_at(points: [Vec2], along: F32) -> Vec2 {
  span = along.to_int_clamped(0, points.size - 2)
  t = along - F32(span)
  (from, to) = (points[span], points[span + 1])
  leaving = (to - points[max(span - 1, 0)]) * 0.5
  landing = (points[min(span + 2, points.size - 1)] - from) * 0.5
  from.mix(to, t * t * (3 - 2 * t)) + (leaving * (1 - t) - landing * t) * (t * (1 - t))
}

// How far along a straight line its nearest point to `at` is, from 0 to 1.
pub fn share_along(at: Vec2, from: Vec2, to: Vec2) -> F32 {
  saturate((at - from).dot(to - from) / max((to - from).length_squared(), 0.0001))
}

pub fn distance_to_line(at: Vec2, from: Vec2, to: Vec2) -> F32 {
  (at - from.mix(to, share_along(at, from, to))).length()
}
