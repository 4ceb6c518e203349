// A wing's shape. Both halves are alike, so the stations describe one, from the root to the tip.
// Width and twist change in a straight line from each station to the next.
import json { Json }
import ./names { Name }

pub type Meters = Decimal(2)
pub type Degrees = Decimal(2)

pub type Distance = Meters where 0 <= it <= 15
pub type Width = Meters where 0.15 <= it <= 2.5
pub type Twist = Degrees where -6 <= it <= 6  // Positive is nose up.

pub data Station is Json { at_m: Distance, width_m: Width, twist_deg: Twist }

pub type Stations = List<Station>
  where 2 <= it.size <= 12 and is_laid_out(it),
    "must be 2 to 12 stations, at least 0.5 m apart, from the root at 0 to a tip at 3 m or more"

fn is_laid_out(stations: [Station]) -> Bool {
  stations.first()?.at_m == some(0)
    and stations.last() is some(tip)
    and tip.at_m >= 3
    and every i in 1..stations.size { stations[i].at_m - stations[i - 1].at_m >= 0.5 }
}

pub data Wing is Json { name: Name, stations: Stations }

// The part of the span between two neighboring stations, which are numbered from 1 at the root.
pub data Part is Json {
  from_station: Int,
  to_station: Int,
  from_m: Meters,
  to_m: Meters,
  worst_at_m: Meters,
}

// A place at a station is in the part that's outboard of it, unless it's the tip.
pub fn Wing.part_at(self, at: Meters) -> Part {
  require 0 <= at <= @stations[@stations.size - 1].at_m
  claim result.worst_at_m == at and result.from_m <= at <= result.to_m
  claim 1 <= result.from_station < @stations.size and result.to_station == result.from_station + 1
  claim result.from_m == @stations[result.from_station - 1].at_m
  claim result.to_m == @stations[result.to_station - 1].at_m

  outer = @stations.find_where(station => station.at_m > at) else @stations.size - 1
  Part {
    from_station: outer,
    to_station: outer + 1,
    from_m: @stations[outer - 1].at_m,
    to_m: @stations[outer].at_m,
    worst_at_m: at,
  }
}

// Each station but the tip, and a place every 10 cm from there to the next.
pub fn Wing.places_along(self) -> List<Meters> {
  var places = List<Meters>()
  for i in 1..@stations.size {
    for at in @stations[i - 1].at_m.units..@stations[i].at_m.units by 10 {
      places.push(Meters.units(at))
    }
  }

  places
}

// The rest is for the physics, which works in floats, meters and radians.

pub fn Wing.half_span(self) -> F64 { F64(@stations[@stations.size - 1].at_m) }

// The area of both halves.
pub fn Wing.area(self) -> F64 {
  var total = 0.0
  for i in 1..@stations.size {
    (inner, outer) = (@stations[i - 1], @stations[i])
    total += F64(inner.width_m + outer.width_m) * F64(outer.at_m - inner.at_m)
  }

  total
}

pub fn Wing.width_at(self, at: F64) -> F64 { @blend(at, station => F64(station.width_m)) }

pub fn Wing.twist_at(self, at: F64) -> F64 {
  @blend(at, station => F64(station.twist_deg)).to_radians()
}

fn Wing.blend(self, at: F64, value: fn(Station) -> F64) -> F64 {
  next = @stations[1..].find_where(station => at <= F64(station.at_m))
    else panic("the place is on the wing")
  (inner, outer) = (@stations[next], @stations[next + 1])
  along = (at - F64(inner.at_m)) / F64(outer.at_m - inner.at_m)
  value(inner) + along * (value(outer) - value(inner))
}
