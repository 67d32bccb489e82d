// The page's state: the world, how fast it runs, and what the player is doing to it.
import browser
import shading { Vec2, vec2 }
import widgets/toasts
import ./game/advice
import ./game/hand { Hand }
import ./game/outlook { Outlook }
import ./game/trial { Trial }
import ./game/world { World, seconds_per_hour }
import ./map/dragon { map_size }
import ./map/viewport { Viewport }

pub table Pace | label: Str | speed: F32 {
  paused       | "Pause"    | 0
  steady       | "Play"     | 1
  fast         | "Fast"     | 6
}

pub var world = World()
pub var pace = Pace.steady
pub var hand = Hand.away

// This is too much work for every frame, so it's only made again when the plan changes.
pub var outlook = Outlook(@world)

// The charts never show a plan that has been replaced.
tested claim @outlook == Outlook(@world)

// The site that's pointed at, if something can be built there. Trying it takes a whole plan, so
// that isn't done on every frame either.
var trial: Trial? = none

// It's for the site that's pointed at now, and in a paused world it allows for all the rain.
tested claim if @pace == :paused { @trial == try_site() } else { @trial?.work == try_site()?.work }

// The reach whose dam has been chosen.
pub var chosen: Size? = none

var has_made_rain = false

// What's pressing on the map. Other fingers, and the keys, are ignored until it lifts.
type Presser = pointer(Int) | keys

var pressed_by: Presser? = none

// Where the arrow keys have put their own pointer on the map, while they're in use.
pub var key_place: Vec2? = none

pub live advice_line = advice.line(@world, @hand, @has_made_rain)
  + (if @trial is some(trial) {
    " {advice.about_trial(trial, @outlook.unmet.total())}"
  } else {
    ""
  })

live has_gold_reached_sea = @world.gold_at_sea > 0

task cheer {
  run while @has_gold_reached_sea

  toasts.show(
    "The same water, five times! The first gold parcel has reached the sea.",
    kind: :success,
    duration: 8s,
  )
}

// Moves everything on by some seconds of real time.
pub fn advance(seconds: F32) {
  if @hand is :raining(_) { @has_made_rain = true }
  @world.weather.follow_hand(seconds)
  @world.pass(seconds * @pace.speed / seconds_per_hour)
  if @world.hour != @outlook.hour { look_ahead() }
}

fn look_ahead() { (@outlook, @trial) = (Outlook(@world), try_site()) }

fn try_site() -> Trial? { Trial.of(@world, try @hand.work()) }

fn follow_hand() {
  if @hand.work() != @trial?.work { @trial = try_site() }
}

// Rain has fallen since the site was last tried, and a paused world's figure has to be exact.
pub fn set_pace(choice: Pace) { (@pace, @trial) = (choice, try_site()) }

pub fn set_spending(is_on: Bool) {
  @world.set_spending(is_on)
  look_ahead()
}

pub fn choose(dam: Size?) { @chosen = dam }

pub fn remove_dam(at: Size) {
  @world.remove_dam(at)
  @chosen = none
  look_ahead()
}

pub fn fill_tunnel(at: Size) {
  @world.fill_tunnel(at)
  look_ahead()
}

// ## The pointer

// A fingertip can roll 10 pixels in a tap. The extra half allows for rounding.
const finger_slip: F32 = 10.5

// Returns the place on the map that an event is at, the way that's down on the screen, and how far
// a pixel goes on the map.
fn locate(event: PointerEvent) -> (Vec2, Vec2, F32) {
  size = vec2(F32(max(event.width, 1.0)), F32(max(event.height, 1.0)))
  viewport = Viewport(size.x / size.y)
  at = viewport.to_map(vec2(F32(event.x), F32(event.y)) / size)
  (at, viewport.down(), viewport.camera.size.length() / size.length())
}

pub fn press(event: PointerEvent) {
  if event.button != 0 or is_ignored(:pointer(event.id)) { return }
  (@pressed_by, @key_place) = (:pointer(event.id), none)
  (at, down, _) = locate(event)
  @hand.press(edit @world, at, down)
  follow_hand()
}

pub fn move(event: PointerEvent) {
  if is_ignored(:pointer(event.id)) { return }
  (at, down, pixel) = locate(event)
  @hand.move(edit @world, at, down, slip: if event.touch { finger_slip * pixel } else { 0 })
  follow_hand()
}

pub fn lift(event: PointerEvent) { lift_hand(:pointer(event.id)) }
pub fn leave(event: PointerEvent) { drop_hand(:pointer(event.id)) }

fn is_ignored(by: Presser) -> Bool { @pressed_by is some(presser) and presser != by }

fn lift_hand(by: Presser) {
  if @pressed_by != by { return }
  @pressed_by = none
  @chosen = @hand.lift(edit @world) catch refusal {
    toasts.show(refusal.message, kind: :warning, duration: 3s)
    return
  }

  look_ahead()
}

fn drop_hand(by: Presser) {
  if is_ignored(by) { return }
  @pressed_by = none
  @hand.leave(edit @world)
  follow_hand()
}

// ## The keys
// The arrows move a pointer of their own, and Space or Enter is its button.

// This is under half a reach, so the keys can get to any of them.
const key_step: F32 = 25

fn is_button(event: KeyEvent) -> Bool { event.key is " " | "Enter" }

pub fn press_key(event: KeyEvent, viewport: Viewport) {
  if event.alt or event.ctrl or event.meta or is_ignored(:keys) { return }
  (down, right) = (viewport.down(), -viewport.down().perpendicular())
  way = match event.key {
    "ArrowLeft" => -right
    "ArrowRight" => right
    "ArrowUp" => -down
    "ArrowDown" => down
    else => if is_button(event) { Vec2.zero() } else { return }
  }

  event.prevent_default()
  was_shown = @key_place is not none
  goal = (@key_place else map_size / 2) + way * key_step
  at = vec2(goal.x.clamp(0, map_size.x), goal.y.clamp(0, map_size.y))
  @key_place = at

  // Nothing is pressed until the player has seen where.
  if is_button(event) and was_shown and not event.repeat and @pressed_by is none {
    @pressed_by = :keys
    @hand.press(edit @world, at, down)
  } else {
    @hand.move(edit @world, at, down)
  }

  follow_hand()
}

pub fn lift_key(event: KeyEvent) {
  if is_button(event) { lift_hand(:keys) }
}

// A key that's let go once the map has lost the focus is never heard.
pub fn leave_keys() { drop_hand(:keys) }
