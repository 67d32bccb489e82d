// The page's state: the world, how fast it runs, and what the player is doing to it.
import shading { Vec2 }
import widgets/toasts
import ./game/advice
import ./game/hand { Hand }
import ./game/outlook { Outlook }
import ./game/trial { Trial }
import ./game/world { World, seconds_per_hour }

pub table Pace | label: Str | speed: F32 {
  paused       | "Pause"    | 0
  steady       | "Play"     | 1
  fast         | "Fast"     | 6
}

pub var world = World()
pub var pace = Pace.steady
pub var hand = Hand.away

// This is too much work for every frame, so it's only made again when the plan changes.
pub var outlook = Outlook(@world)

// The charts never show a plan that has been replaced.
tested claim @outlook == Outlook(@world)

// The site that's pointed at, if something can be built there. Trying it takes a whole plan, so
// that isn't done on every frame either.
var trial: Trial? = none

// It's for the site that's pointed at now, and in a paused world it allows for all the rain.
tested claim if @pace == :paused { @trial == try_site() } else { @trial?.work == try_site()?.work }

// The reach whose dam has been chosen.
pub var chosen: Size? = none

var has_made_rain = false

// What's pressing on the map. Other fingers, and the keys, are ignored until it lifts.
pub type Presser = pointer(Int) | keys

pub var pressed_by: Presser? = none

pub live advice_line = advice.line(@world, @hand, @has_made_rain)
  + (if @trial is some(trial) {
    " {advice.about_trial(trial, @outlook.unmet.total())}"
  } else {
    ""
  })

live has_gold_reached_sea = @world.gold_at_sea > 0

task cheer {
  run while @has_gold_reached_sea

  toasts.show(
    "The same water, five times! The first gold parcel has reached the sea.",
    kind: :success,
    duration: 8s,
  )
}

// Moves everything on by some seconds of real time.
pub fn advance(seconds: F32) {
  if @hand is :raining(_) { @has_made_rain = true }
  @world.weather.follow_hand(seconds)
  @world.pass(seconds * @pace.speed / seconds_per_hour)
  if @world.hour != @outlook.hour { look_ahead() }
}

fn look_ahead() { (@outlook, @trial) = (Outlook(@world), try_site()) }

fn try_site() -> Trial? { Trial.of(@world, try @hand.work()) }

// Rain has fallen since the site was last tried, and a paused world's figure has to be exact.
pub fn set_pace(choice: Pace) { (@pace, @trial) = (choice, try_site()) }

pub fn set_spending(is_on: Bool) {
  @world.set_spending(is_on)
  look_ahead()
}

pub fn choose(dam: Size?) { @chosen = dam }

pub fn remove_dam(at: Size) {
  @world.remove_dam(at)
  @chosen = none
  look_ahead()
}

pub fn fill_tunnel(at: Size) {
  @world.fill_tunnel(at)
  look_ahead()
}

// ## The hand
// The pointer and the map's keys both work it, from the files in controls. `at` is a place on the
// map, and `down` is the way there that's down on the screen.

pub fn is_ignored(by: Presser) -> Bool { @pressed_by is some(presser) and presser != by }

pub fn press_hand(by: Presser, at: Vec2, down: Vec2) {
  if is_ignored(by) { return }
  @pressed_by = by
  @hand.press(edit @world, at, down)
  try_new_site()
}

pub fn move_hand(by: Presser, at: Vec2, down: Vec2, slip: F32 = 0) {
  if is_ignored(by) { return }
  @hand.move(edit @world, at, down, slip)
  try_new_site()
}

pub fn lift_hand(by: Presser) {
  if @pressed_by != by { return }
  @pressed_by = none
  @chosen = @hand.lift(edit @world) catch refusal {
    toasts.show(refusal.message, kind: :warning, duration: 3s)
    return
  }

  look_ahead()
}

pub fn drop_hand(by: Presser) {
  if is_ignored(by) { return }
  @pressed_by = none
  @hand.leave(edit @world)
  try_new_site()
}

// A hand that's still at the same site keeps its trial.
fn try_new_site() {
  if @hand.work() != @trial?.work { @trial = try_site() }
}
