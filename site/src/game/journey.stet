// The story of one parcel, from the tail to the sea.
import ../map/dragon { body_hours }
import ../rules/gates { hours_in_day }
import ../rules/parcels { Parcel }
import ../rules/stations
import ../rules/valley { Valley }
import ./sites

// The story stays up for this long after its end.
const hours_to_linger = 8

type Whereabouts = river(Size) | lake(Size) | tunnel(Size)

// The parcel got past a dam. `turns` is its count of turbines after that.
pub data Passing { key hour: Size, dam: Text, made_power: Bool, turns: Size }

// `ended` is the hour in which the parcel came to the sea.
pub data Journey { parcel: Parcel, passings: List<Passing> = [], ended: Size? = none }

// Picks a parcel from as far up the body as there is one.
pub fn Journey.begin(valley: Valley) -> Journey? {
  for hours in reverse 1..=body_hours {
    parcel = valley.reaches[sites.on_body(hours)].flowing.first() else continue
    return Journey { parcel }
  }

  none
}

pub fn Journey.is_over(self, hour: Size) -> Bool {
  @ended is some(end) and hour >= end + hours_to_linger
}

// Looks for the parcel after the valley has moved on to `hour`.
pub fn Journey.catch_up(edit self, valley: Valley, hour: Size) {
  (parcel, whereabouts) = find(valley, @parcel.id) else {
    @ended = @ended else hour
    return
  }

  if whereabouts is :river(at) | :tunnel(at) and valley.reaches[at].dam is not none {
    made_power = parcel.turns > @parcel.turns
    @passings.push(Passing { hour, dam: sites.name(at), made_power, turns: parcel.turns })
  }

  @parcel = parcel
}

fn find(valley: Valley, id: Int) -> (Parcel, Whereabouts)? {
  for at, reach in valley.reaches {
    if reach.flowing.first_where(it => it.id == id) is some(parcel) { return (parcel, :river(at)) }
    if reach.lake.first_where(it => it.id == id) is some(parcel) { return (parcel, :lake(at)) }
    if reach.tunneling.first_where(it => it.id == id) is some(parcel) {
      return (parcel, :tunnel(at))
    }
  }

  none
}

table use_of_power(time_of_day: Int) -> Str {
  6..=9   => "cooked breakfast"
  10..=11 => "ran the mills"
  12..=13 => "made lunch"
  14..=16 => "ran the looms"
  17..=20 => "cooked supper"
  else    => "lit the streets"
}

pub fn Passing.deed(self) -> Text {
  if @made_power { "{use_of_power(@hour % hours_in_day)} at {@dam}" } else { "spilled over {@dam}" }
}

pub fn Journey.status(self, valley: Valley) -> Text {
  (_, whereabouts) = find(valley, @parcel.id)
    else return "Out at sea, after {@parcel.turns.with_noun("turbine", "turbines")}"
  match whereabouts {
    :lake(at) => "Waiting behind {sites.name(at)}"
    :tunnel(at) => "In the tunnel from {sites.name(at)}"
    :river(from) => {
      way = stations.follow(valley, sites.dams(valley), valley.reaches[from].below, hours: 1)
      goal = way.next.map(number => sites.name(sites.dams(valley)[number])) else "the sea"
      "{way.hours.with_noun("hour", "hours")} from {goal}"
    }
  }
}
