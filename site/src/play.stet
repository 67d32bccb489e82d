// The page's state: the world, how fast it runs, and what the player is doing to it.
import browser
import shading { Vec2, vec2 }
import widgets/toasts
import ./game/advice
import ./game/hand { Hand }
import ./game/outlook { Outlook }
import ./game/world { World, seconds_per_hour }
import ./map/viewport { Viewport }

pub table Pace | label: Str | speed: F32 {
  paused       | "Pause"    | 0
  steady       | "Play"     | 1
  fast         | "Fast"     | 6
}

pub var world = World()
pub var pace = Pace.steady
pub var hand = Hand.away

// This is too much work for every frame, so it's only made again when the plan changes.
pub var outlook = Outlook(@world)

// The charts never show a plan that has been replaced.
tested claim @outlook == Outlook(@world)

// The reach whose dam has been chosen.
pub var chosen: Size? = none

var has_made_rain = false

// The pointer that's pressed. Other fingers are ignored until it lifts.
var pressed_by: Int? = none

pub live advice_line = advice.line(@world, @hand, @has_made_rain)
live has_gold_reached_sea = @world.gold_at_sea > 0

task cheer {
  run while @has_gold_reached_sea

  toasts.show(
    "The same water, five times! The first gold parcel has reached the sea.",
    kind: :success,
    duration: 8s,
  )
}

// Moves everything on by some seconds of real time.
pub fn advance(seconds: F32) {
  if @hand is :raining(_) { @has_made_rain = true }
  @world.weather.follow_hand(seconds)
  @world.pass(seconds * @pace.speed / seconds_per_hour)
  if @world.hour != @outlook.hour { @outlook = Outlook(@world) }
}

pub fn set_pace(choice: Pace) { @pace = choice }

pub fn choose(dam: Size?) { @chosen = dam }

pub fn remove_dam(at: Size) {
  @world.remove_dam(at)
  (@chosen, @outlook) = (none, Outlook(@world))
}

pub fn fill_tunnel(at: Size) {
  @world.fill_tunnel(at)
  @outlook = Outlook(@world)
}

// ## The pointer

// Returns the place on the map that an event is at, and the way that's down on the screen.
fn locate(event: PointerEvent) -> (Vec2, Vec2) {
  (width, height) = (max(event.width, 1.0), max(event.height, 1.0))
  viewport = Viewport(F32(width / height))
  (viewport.to_map(vec2(F32(event.x / width), F32(event.y / height))), viewport.down())
}

fn is_ignored(event: PointerEvent) -> Bool { @pressed_by is some(id) and id != event.id }

pub fn press(event: PointerEvent) {
  if event.button != 0 or is_ignored(event) { return }
  @pressed_by = event.id
  (at, down) = locate(event)
  @hand.press(edit @world, at, down)
}

pub fn move(event: PointerEvent) {
  if is_ignored(event) { return }
  (at, down) = locate(event)
  @hand.move(edit @world, at, down)
}

pub fn lift(event: PointerEvent) {
  if @pressed_by != event.id { return }
  @pressed_by = none
  @chosen = @hand.lift(edit @world) catch refusal {
    toasts.show(refusal.message, kind: :warning, duration: 3s)
    return
  }

  @outlook = Outlook(@world)
}

pub fn leave(event: PointerEvent) {
  if is_ignored(event) { return }
  @pressed_by = none
  @hand.leave(edit @world)
}
