// A mouse, a pen or a finger on the map.
import shading { Vec2, vec2 }
import ../map/viewport { Viewport }
import ../play
import ./map_keys

// A fingertip can roll 10 pixels in a tap. The extra half allows for rounding.
const finger_slip: F32 = 10.5

// All in the map's terms: where an event is `at`, the way that's `down` on the screen, and the
// length of one of the screen's pixels.
data Location { at: Vec2, down: Vec2, pixel: F32 }

fn locate(event: PointerEvent) -> Location {
  size = vec2(F32(max(event.width, 1.0)), F32(max(event.height, 1.0)))
  viewport = Viewport(size.x / size.y)
  Location {
    at: viewport.to_map(vec2(F32(event.x), F32(event.y)) / size),
    down: viewport.down(),
    pixel: viewport.camera.size.length() / size.length(),
  }
}

pub fn press(event: PointerEvent) {
  if event.button != 0 or play.is_ignored(:pointer(event.id)) { return }
  map_keys.put_away()
  Location { at, down, .. } = locate(event)
  play.press_hand(:pointer(event.id), at, down)
}

pub fn move(event: PointerEvent) {
  Location { at, down, pixel } = locate(event)
  slip = if event.touch { finger_slip * pixel } else { 0 }
  play.move_hand(:pointer(event.id), at, down, slip)
}

pub fn lift(event: PointerEvent) { play.lift_hand(:pointer(event.id)) }
pub fn leave(event: PointerEvent) { play.drop_hand(:pointer(event.id)) }
