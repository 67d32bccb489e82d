// Water is counted in whole parcels, and each one is a bead in the picture.

// `turns` is how many turbines the parcel has turned since it fell as rain.
pub data Parcel { id: Int, turns: Size = 0 }

// How many of these are the parcel with this id.
pub spec fn copies(id: Int, parcels: [Parcel]) -> Int { parcels.count(parcel => parcel.id == id) }

// Whether these are the same parcels as before, each with one more turbine to its name.
pub spec fn has_turned(now: [Parcel], before: [Parcel]) -> Bool {
  now.size == before.size and every k, parcel in now {
    parcel.id == before[k].id and parcel.turns == before[k].turns + 1
  }
}

// Removes the parcels that have waited longest, and returns them.
pub fn take_oldest(edit queue: List<Parcel>, count: Size) -> List<Parcel> {
  require count <= queue.size
  claim result == (old queue)[..count] and queue == (old queue)[count..]
  claim every id: Int {
    copies(id, result) + copies(id, queue) == copies(id, old queue)
  }

  var oldest = List<Parcel>()
  oldest.extend(queue[..count])
  queue.remove_range(0, count)
  oldest
}

// The same, for parcels that leave by way of a turbine.
pub fn take_through_turbine(edit queue: List<Parcel>, count: Size) -> List<Parcel> {
  require count <= queue.size
  claim result.size == count and queue == (old queue)[count..]
  claim has_turned(result, (old queue)[..count])
  claim every id: Int {
    copies(id, result) + copies(id, queue) == copies(id, old queue)
  }

  take_oldest(edit queue, count).map(parcel => Parcel { ..parcel, turns: parcel.turns + 1 })
}
