// Where dams and tunnels may go on the dragon.
import shading { Vec2 }
import ../map/dragon { Part, stretches }
import ../rules/gates { Site }
import ../rules/valley { Valley }

pub const most_dams = 8
pub const most_tunnels = 3
pub const longest_tunnel: F32 = 380

// Dams on one river stand at least this many hours apart, which leaves room for their lakes.
const spacing = 5

// The neck is too near the tide below this, and the tail is too narrow above it.
const lowest_on_body = 7
const highest_on_body = 45

const body_site = Site { min_flow: 3, turbine: 40, capacity: 260, drop: 10 }
const leg_site = Site { min_flow: 1, turbine: 14, capacity: 90, drop: 14 }

// Each name on the body covers as many hours as `spacing`, so no two dams share one.
const body_names: List<Text> = [
  "Throat", "Shoulder", "Heart", "Belly", "Back", "Flank", "Haunch", "Tail",
]

const leg_names: List<Text> = ["Heel", "Spur", "Claw", "Talon"]

pub table Refusal  | message: Str {
  no_site          | "A dam can't stand here."
  crowded          | "That's too near another dam."
  too_many_dams    | "There's only stone for eight dams. Take one down first."
  no_dam           | "A tunnel starts at a dam."
  no_outlet        | "A tunnel has to come out in the river."
  not_lower        | "A tunnel has to come out farther down."
  too_long         | "That's too far to dig."
  too_many_tunnels | "There are only crews for three tunnels. Fill one in first."
}

// ## What the player is promised
// These have their own numbers, as README.md gives them, so that a slip in one above is caught.

spec fn has_its_minimum(part: Part, site: Site) -> Bool {
  match part {
    :body => site.min_flow == 3
    :leg(_) => site.min_flow == 1
    :brook => false
  }
}

// The valley is the one on the map, and each dam owes its river three parcels an hour on the body,
// or one on a leg.
pub spec fn owes_each_river(valley: Valley) -> Bool {
  valley.reaches.size == stretches.size and every at, reach in valley.reaches {
    reach.below == stretches[at].below
      and (if reach.dam is some(dam) { has_its_minimum(stretches[at].part, dam.site) })
  }
}

pub spec fn dam_count(valley: Valley) -> Int {
  valley.reaches.count(reach => reach.dam is not none)
}

pub spec fn tunnel_count(valley: Valley) -> Int {
  valley.reaches.count(reach => reach.outlet() is not none)
}

// ## Places

// Where a dam stands, or a tunnel comes out.
pub fn place(at: Size) -> Vec2 { stretches[at].path[0] }

pub fn name(at: Size) -> Text {
  match stretches[at].part {
    :leg(number) => leg_names[number]
    else => body_names[(stretches[at].hours_to_sea - lowest_on_body) / spacing]
  }
}

// A dam goes across a single channel, so not where a leg joins the body, or at a leg's two ends.
pub fn site_at(at: Size) -> Site? {
  claim if result is some(site) { has_its_minimum(stretches[at].part, site) }

  stretch = stretches[at]
  below_leg = stretches.any(other => other.below == at and other.part is :leg(_))
  match stretch.part {
    :body if lowest_on_body <= stretch.hours_to_sea <= highest_on_body and not below_leg =>
      body_site
    :leg(_) if below_leg and stretches[stretch.below].part == stretch.part => leg_site
    else => none
  }
}

pub fn dams(valley: Valley) -> List<Size> {
  claim result.size == dam_count(valley)

  List
    .filled_by(valley.reaches.size, at => Size(at))
    .filter(at => valley.reaches[at].dam is not none)
}

// Returns why a dam can't be built here, or none if it can.
pub fn refuse_dam(valley: Valley, at: Size) -> Refusal? {
  claim if result is none { dam_count(valley) < 8 }
  claim if result == :too_many_dams { dam_count(valley) >= 8 }

  standing = dams(valley)
  if site_at(at) is none { return :no_site }
  if standing.any(other => are_crowded(at, other)) { return :crowded }
  if standing.size >= most_dams { return :too_many_dams }
  none
}

fn are_crowded(a: Size, b: Size) -> Bool {
  stretches[a].part == stretches[b].part
    and (stretches[a].hours_to_sea - stretches[b].hours_to_sea).abs() < spacing
}

// The same for a tunnel from a dam. It has to save at least an hour.
pub fn refuse_tunnel(valley: Valley, at: Size, outlet: Size) -> Refusal? {
  spec other_tunnels =
    tunnel_count(valley) - (if valley.reaches[at].outlet() is none { 0 } else { 1 })
  claim if result is none { other_tunnels < 3 }
  claim if result == :too_many_tunnels { other_tunnels >= 3 }

  tunnels = valley.reaches.count(reach => reach.outlet() is not none)
  others = if valley.reaches[at].outlet() is none { tunnels } else { tunnels - 1 }
  if valley.reaches[at].dam is none { return :no_dam }
  if others >= most_tunnels { return :too_many_tunnels }
  if stretches[outlet].hours_to_sea > stretches[at].hours_to_sea - 2 { return :not_lower }
  if (place(outlet) - place(at)).length() > longest_tunnel { return :too_long }
  none
}

// The reach on the body whose head is this many hours from the sea.
pub fn on_body(hours_to_sea: Size) -> Size {
  stretches.find_where(stretch => stretch.part == :body and stretch.hours_to_sea == hours_to_sea)
    else panic("the body isn't that long")
}

pub fn dry_valley() -> Valley { Valley(stretches.map(stretch => stretch.below)) }
