// The keys that work on the map. The arrows move a pointer of their own, and Space or Enter is its
// button. The page's other keys are in views/help.stet.
import shading { Vec2, vec2 }
import ../map/dragon { map_size }
import ../map/viewport { Viewport }
import ../play

// This is under half a reach, so the keys can get to any of them.
const step: F32 = 25

// Where the arrows have put their pointer on the map, while they're in use.
pub var place: Vec2? = none

pub fn put_away() { @place = none }

fn is_button(event: KeyEvent) -> Bool { event.key is " " | "Enter" }

pub fn press(event: KeyEvent, viewport: Viewport) {
  if event.alt or event.ctrl or event.meta or play.is_ignored(:keys) { return }
  (down, right) = (viewport.down(), -viewport.down().perpendicular())
  way = match event.key {
    "ArrowLeft" => -right
    "ArrowRight" => right
    "ArrowUp" => -down
    "ArrowDown" => down
    else => if is_button(event) { Vec2.zero() } else { return }
  }

  event.prevent_default()
  was_shown = @place is not none
  goal = (@place else map_size / 2) + way * step
  at = vec2(goal.x.clamp(0, map_size.x), goal.y.clamp(0, map_size.y))
  @place = at

  // Nothing is pressed until the player has seen where.
  if is_button(event) and was_shown and not event.repeat and play.pressed_by is none {
    play.press_hand(:keys, at, down)
  } else {
    play.move_hand(:keys, at, down)
  }
}

pub fn lift(event: KeyEvent) {
  if is_button(event) { play.lift_hand(:keys) }
}

// A key that's let go once the map has lost the focus is never heard.
pub fn leave() { play.drop_hand(:keys) }
