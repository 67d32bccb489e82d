// The page's state: the world, how fast it runs, and what the player is doing to it.
import browser
import shading { Vec2, vec2 }
import widgets/toasts
import ./game/hand { Hand }
import ./game/outlook { Outlook }
import ./game/world { World, seconds_per_hour }
import ./map/viewport { Viewport }

pub table Pace | label: Str | speed: F32 {
  paused       | "Pause"    | 0
  steady       | "Play"     | 1
  fast         | "Fast"     | 6
}

pub var world = World()
pub var pace = Pace.steady
pub var hand = Hand.away

// This is too much work for every frame, so it's only made again when the plan changes.
pub var outlook = Outlook(@world)

// The reach whose dam has been chosen.
pub var chosen: Size? = none

// Moves everything on by some seconds of real time.
pub fn advance(seconds: F32) {
  @world.weather.follow_hand(seconds)
  @world.pass(seconds * @pace.speed / seconds_per_hour)
  if @world.hour != @outlook.hour { @outlook = Outlook(@world) }
}

pub fn set_pace(choice: Pace) { @pace = choice }

pub fn choose(dam: Size?) { @chosen = dam }

pub fn remove_dam(at: Size) {
  @world.remove_dam(at)
  (@chosen, @outlook) = (none, Outlook(@world))
}

pub fn fill_tunnel(at: Size) {
  @world.fill_tunnel(at)
  @outlook = Outlook(@world)
}

// ## The pointer

// Returns the place on the map that an event is at, and the way that's down on the screen.
fn locate(event: PointerEvent) -> (Vec2, Vec2) {
  (width, height) = (max(event.width, 1.0), max(event.height, 1.0))
  viewport = Viewport(F32(width / height))
  (viewport.to_map(vec2(F32(event.x / width), F32(event.y / height))), viewport.down())
}

pub fn press(event: PointerEvent) {
  if event.button != 0 { return }
  (at, down) = locate(event)
  @hand.press(edit @world, at, down)
}

pub fn move(event: PointerEvent) {
  (at, down) = locate(event)
  @hand.move(edit @world, at, down)
}

pub fn lift() {
  @chosen = @hand.lift(edit @world) catch refusal {
    toasts.show(refusal.message, kind: :warning, duration: 3s)
    return
  }

  @outlook = Outlook(@world)
}

pub fn leave() { @hand.leave(edit @world) }
