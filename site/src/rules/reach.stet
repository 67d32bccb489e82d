// A reach is a piece of river that water takes one hour to run down.
import ./parcels { Parcel }

const hours_to_seep = 16

// `below` is the number of the reach that this one runs into. `hill` holds rain that has soaked
// into the ground at its head, and `flowing` is the water that's on its way down it this hour.
pub type Reach {
  pub readonly below: Size,
  pub readonly hill: List<Parcel> = [],
  pub readonly flowing: List<Parcel> = [],
}

pub fn Reach.new(below: Size) -> Reach { Reach { below } }

pub fn Reach.stored(self) -> Int { @hill.size }
pub fn Reach.traveling(self) -> Int { @flowing.size }

// How many parcels seep out of a hill in an hour. It rounds up, so every hill runs dry in the end.
pub fn seepage(soaked: Size) -> Size { soaked.ceil_div(hours_to_seep) }

pub fn Reach.soak(edit self, parcel: Parcel) { @hill.push(parcel) }

// Replaces last hour's water, which has moved on, with what has come to the head of the reach.
pub fn Reach.pass_hour(edit self, arriving: [Parcel]) {
  @flowing = parcels.take_oldest(edit @hill, seepage(@hill.size))
  @flowing.extend(arriving)
}
