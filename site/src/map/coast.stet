// Where the land ends. The rain and the picture both go by this.
import shading { Vec2, noise, smoothstep, vec2 }

// The island that the dragon is reaching for.
pub const pearl = vec2(1535, 395)

// About how far out to sea a place is. It's negative on land.
pub fn offshore(at: Vec2) -> F32 {
  shore = 1462 - 175 * smoothstep(360, 700, at.y) + 60 * smoothstep(220, -100, at.y)
  inlets = (noise(at * 0.011) - 0.5) * 70 + (noise(at * 0.037) - 0.5) * 22
  min(at.x - shore + inlets, (at - pearl).length() - 19)
}
