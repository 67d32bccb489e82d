// All the water in the world. Other modules can only change a Valley through these methods, so its
// rules hold whatever they do.
import ./parcels { Parcel }
import ./reach { Reach }

// Reaches are numbered from the hills down, and the number after the last one stands for the sea.
pub type Valley {
  pub readonly reaches: List<Reach>,
  pub readonly rained: Int = 0,
  pub readonly at_sea: Int = 0,
}
  // Every parcel of rain is stored, traveling or out at sea.
  claim @rained == stored_in(@reaches) + traveling_in(@reaches) + @at_sea
  // Water only runs downhill.
  claim every at, reach in @reaches { at < reach.below <= @reaches.size }

spec fn stored_in(reaches: [Reach]) -> Int { reaches.sum(reach => reach.hill.size) }
spec fn traveling_in(reaches: [Reach]) -> Int { reaches.sum(reach => reach.flowing.size) }

// Makes a dry valley, given the reach that each reach runs into.
pub fn Valley.new(belows: [Size]) -> Valley {
  require every at, below in belows { at < below <= belows.size }

  Valley { reaches: belows.map(below => Reach(below)) }
}

pub fn Valley.stored(self) -> Int {
  claim result == stored_in(@reaches)

  @reaches.sum(reach => reach.stored())
}

pub fn Valley.traveling(self) -> Int {
  claim result == traveling_in(@reaches)

  @reaches.sum(reach => reach.traveling())
}

pub fn Valley.rain_on_hill(edit self, at: Size) {
  require at < @reaches.size
  claim @rained == old @rained + 1 and @at_sea == old @at_sea

  @reaches[at].soak(Parcel { id: @rained })
  @rained += 1
}

pub fn Valley.rain_on_sea(edit self) {
  @rained += 1
  @at_sea += 1
}

// Moves all the water on by one reach, and returns the parcels that came to the sea.
pub fn Valley.pass_hour(edit self) -> List<Parcel> {
  claim @rained == old @rained and @at_sea == old @at_sea + result.size

  arriving = @arrivals()
  for at in 0..@reaches.size {
    invariant @reaches.size == old @reaches.size
    invariant every k, reach in @reaches { reach.below == (old @reaches)[k].below }
    invariant @reaches[at..] == (old @reaches)[at..]
    invariant stored_in(@reaches) + traveling_in(@reaches[..at])
      == stored_in(old @reaches) + arriving[..at].sum(water => water.size)

    @reaches[at].pass_hour(arriving[at])
  }

  @at_sea += arriving[@reaches.size].size
  arriving[@reaches.size]
}

// Sorts the traveling water by where it will be in an hour.
fn Valley.arrivals(self) -> List<List<Parcel>> {
  claim result.size == @reaches.size + 1
  claim result.sum(water => water.size) == traveling_in(@reaches)

  var arriving = List.filled(@reaches.size + 1, List<Parcel>())
  for at, reach in @reaches {
    invariant arriving.size == @reaches.size + 1
    invariant arriving.sum(water => water.size) == traveling_in(@reaches[..at])

    arriving[reach.below].extend(reach.flowing)
  }

  arriving
}
