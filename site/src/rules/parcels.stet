// Water is counted in whole parcels, and each one is a bead in the picture.

// `turns` is how many turbines the parcel has turned since it fell as rain.
pub data Parcel { id: Int, turns: Size = 0 }

// Removes the parcels that have waited longest, and returns them.
pub fn take_oldest(edit queue: List<Parcel>, count: Size) -> List<Parcel> {
  require count <= queue.size
  claim result.size == count and queue.size == old queue.size - count

  var oldest = List<Parcel>()
  oldest.extend(queue[..count])
  queue.remove_range(0, count)
  oldest
}

// The same, for parcels that leave by way of a turbine.
pub fn take_through_turbine(edit queue: List<Parcel>, count: Size) -> List<Parcel> {
  require count <= queue.size
  claim result.size == count and queue.size == old queue.size - count

  take_oldest(edit queue, count).map(parcel => Parcel { ..parcel, turns: parcel.turns + 1 })
}
