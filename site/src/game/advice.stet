// One line of advice, about what the pointer would do or else about what to try next.
import ../map/dragon { stretches }
import ../rules/power
import ./hand { Hand, outlet_near }
import ./sites
import ./towns { percent_to_grow }
import ./trial { Trial }
import ./world { World, gold_turns }

// `has_made_rain` is whether the player has ever held a cloud.
pub fn line(world: World, hand: Hand, has_made_rain: Bool) -> Text {
  match hand {
    :hovering(:dam(at)) => "Click to look at {sites.name(at)}, or drag from it to dig a tunnel."
    :hovering(:cloud(_)) => "Drag the cloud to the hills that need it."
    :hovering(:river(at)) | :pressing(:river(at), _) => about_dam(world, at)
    :digging(dam, to) => about_tunnel(world, dam, outlet_near(to))
    :raining(_) => "Rain soaks into the nearest hill, and seeps out over the next day or two."
    else => next_step(world, has_made_rain)
  }
}

// What's added to that line while a site is tried. `unmet` is how short the booked hours are now.
pub fn about_trial(trial: Trial, unmet: Int) -> Text {
  "The plan would be {trial.unmet.with_commas()} MWh short, against {unmet.with_commas()} now."
}

fn about_dam(world: World, at: Size) -> Text {
  if sites.refuse_dam(world.valley, at) is some(refusal) { return refusal.message }
  "Click to build {sites.name(at)} Dam, {stretches[at].hours_to_sea} hours from the sea."
}

fn about_tunnel(world: World, dam: Size, end: Size?) -> Text {
  outlet = end else return "Drag to one of the rings."
  if sites.refuse_tunnel(world.valley, dam, outlet) is some(refusal) { return refusal.message }
  saved = stretches[dam].hours_to_sea - stretches[outlet].hours_to_sea - 1
  drop = power.tunnel_drop(world.valley, dam, outlet)
  "This tunnel saves {saved.with_noun("hour", "hours")}, and makes {drop} MWh from each parcel."
}

fn next_step(world: World, has_made_rain: Bool) -> Text {
  dams = sites.dams(world.valley)
  if dams.count(at => stretches[at].part == :body) < gold_turns {
    "Click the river to build a dam. With five in a row, the same water works five times."
  } else if not has_made_rain {
    "Drag over the hills to make it rain."
  } else if dams.all(at => world.valley.reaches[at].outlet() is none) {
    "Drag from a dam to a lower bend to dig a tunnel."
  } else {
    "Meet {percent_to_grow}% of a day's need, and the towns will grow."
  }
}
