// What a dam or a tunnel would do for the booked hours, found out before it's built.
import ./hand { Work }
import ./world { World }

// `unmet` is the megawatt-hours that the booked hours would be short, once the work is done.
pub data Trial { work: Work, unmet: Int }

// It builds in a copy of the world, just as a click would in the real one. It's none if the work
// is refused.
pub fn Trial.of(world: World, work: Work) -> Trial? {
  var other = copy world
  work.build(edit other) catch _ { return none }
  Trial { work, unmet: other.booked_shortfall().total() }
}
