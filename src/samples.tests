// Dates, wings and weather for the tests. A wing or a leg that two files use belongs here, so that
// its name means the same in both.
import time { Date }
import ./weather { Gust, Leg, Outline, Outlook, Radius, Updraft }
import ./wing { Degrees, Distance, Meters, Station, Twist, Width, Wing }

// A test's clock starts on Monday 1 March 2027, so these are its first two flights.
pub const first_friday = Date { year: 2027, month: 3, day: 5 }
pub const second_friday = Date { year: 2027, month: 3, day: 12 }

pub fn is_near(actual: F64, expected: F64, tolerance: F64) -> Bool {
  (actual - expected).abs() <= tolerance
}

// Each station is its distance from the root, its width and its twist.
pub fn wing_of(stations: [(Distance, Width, Twist)], name: Str = "Sample") -> Wing {
  Wing {
    name,
    stations: stations.map(((at_m, width_m, twist_deg)) => Station { at_m, width_m, twist_deg }),
  }
}

// What a test can generate to get any wing at all, since few random lists of stations are in order.
pub data Sketch { root: Section, middle: List<(Distance, Section)>, tip: (TipDistance, Section) }
pub data Section { width: Width, twist: Twist }
pub type TipDistance = Meters where 3 <= it <= 15

pub fn Sketch.wing(self) -> Wing {
  (tip_at, tip) = @tip
  var stations: List<(Distance, Width, Twist)> = [(0, @root.width, @root.twist)]
  for (at, section) in @middle.sorted_by(((at, _)) => at.units) {
    fits = stations[stations.size - 1].0 + 0.5 <= at <= tip_at - 0.5
    if fits and stations.size < 11 { stations.push((at, section.width, section.twist)) }
  }

  stations.push((tip_at, tip.width, tip.twist))
  wing_of(stations)
}

// A cautious design, which should get round in any weather.
pub fn trainer(name: Str = "Trainer") -> Wing {
  wing_of([(0, 1.4, 0), (4, 1.15, 0), (8, 0.6, -1.5)], name)
}

// The trainer, but 20 cm wider all along.
pub fn broad() -> Wing {
  wing_of([(0, 1.6, 0), (4, 1.35, 0), (8, 0.8, -1.5)], "Broad")
}

// A rectangle that's 1 m wide, whose figures can be worked out by hand.
pub fn plank() -> Wing { wing_of([(0, 1, 0), (5, 1, 0)]) }

// It has no twist, and stalls near its tip in a strong gust.
pub fn taper() -> Wing { wing_of([(0, 1.5, 0), (6, 0.5, 0)]) }

// The gust that stalls it is within the weather's range.
pub fn pointed() -> Wing { wing_of([(0, 1.5, 0), (8, 0.4, 0)]) }

// The gust that breaks it in a fast glide is within the weather's range.
pub fn slender() -> Wing { wing_of([(0, 1.1, 0), (5, 0.85, 0), (10, 0.4, -1)]) }

// Its outer half is twisted up, so that stalls in every thermal.
pub fn hook(name: Str = "Hook") -> Wing { wing_of([(0, 1.4, 0), (4, 1.15, 0), (8, 0.5, 4)], name) }

// It stalls in every thermal at its waist, which is 1.16 m from the root unless it's moved out.
pub fn waist(moved: Meters = 0) -> Wing {
  wing_of([
    (0, 1.64, 0),
    (0.66 + moved, 1.5, 0),
    (1.16 + moved, 0.92, 0),
    (1.66 + moved, 1.28, 0),
    (6, 0.34, -1.5),
  ])
}

// A notch that's twisted up stalls even in a glide, and isn't overloaded by a light gust.
pub fn notched() -> Wing { wing_of([(0, 2.1, -6), (3.9, 0.4, 6), (7.8, 2.5, -2)]) }

// Any gust breaks it where it's pinched and twisted, 3 m from the root.
pub fn wasp(name: Str = "Wasp") -> Wing {
  wing_of([(0, 1.3, 0), (2, 1.2, 0), (3, 0.5, -6), (4, 1, 0), (9, 0.6, -1)], name)
}

// It's always overloaded on the first leg, between stations 2 and 3.
pub fn hourglass() -> Wing {
  wing_of([(0, 1.4, 0), (3, 0.3, 0), (8, 1.2, 0)], "Hourglass")
}

// It stalls in a thermal. Its narrow root lasts a gentle glide, but breaks in a steep turn.
pub fn paddle() -> Wing { wing_of([(0, 0.7, 2), (5.1, 0.9, 4), (10.8, 1.1, -6)]) }

// The smallest wing there is. It both stalls and breaks in its first glide.
pub fn tiny() -> Wing { wing_of([(0, 0.15, 0), (3, 0.15, 0)]) }

// It has so much induced drag that it climbs better in a wide, fast circle than in the usual one.
pub fn stubby() -> Wing { wing_of([(0, 2.3, 2), (1.9, 2.5, 4), (3.8, 2.2, -2)]) }

// As short and as wide as a wing can be. It sinks too fast to reach a thermal that's far upwind.
pub fn barn_door() -> Wing { wing_of([(0, 2.5, 0), (3, 2.5, 0)]) }

// It's too heavy to climb in a weak, narrow thermal.
pub fn giant() -> Wing { wing_of([(0, 2.5, 0), (15, 1.2, -3)]) }

// A leg of 10 km, with no wind and no sinking air.
pub fn plain(gust_m_s: Gust, thermal_m_s: Updraft, thermal_radius_m: Radius) -> Leg {
  Leg {
    distance_km: 10,
    headwind_m_s: 0,
    sinking_air_m_s: 0,
    gust_m_s,
    thermal_m_s,
    thermal_radius_m,
  }
}

pub const fair = Leg {
  distance_km: 12,
  headwind_m_s: 0,
  sinking_air_m_s: 0.2,
  gust_m_s: 6,
  thermal_m_s: 3,
  thermal_radius_m: 180,
}

pub const upwind = Leg { ..fair, distance_km: 15, headwind_m_s: 9 }

pub const downwind = Leg {
  distance_km: 8,
  headwind_m_s: -9,
  sinking_air_m_s: 0,
  gust_m_s: 6,
  thermal_m_s: 4.7,
  thermal_radius_m: 120,
}

// A gentle glide, and then a narrow thermal that takes a steep bank.
pub const tight = Leg {
  distance_km: 8,
  headwind_m_s: -4,
  sinking_air_m_s: 0,
  gust_m_s: 4,
  thermal_m_s: 4.5,
  thermal_radius_m: 100,
}

// Its thermal has room for the wider circle that follows a stall.
pub const wide_thermal = Leg {
  distance_km: 8,
  headwind_m_s: 3,
  sinking_air_m_s: 0,
  gust_m_s: 7,
  thermal_m_s: 3.8,
  thermal_radius_m: 240,
}

pub const blustery = Outline {
  thermal_m_s: Outlook { called: "moderate", from: 2.6, to: 3.8 },
  thermal_radius_m: Outlook { called: "narrow", from: 100, to: 150 },
  headwind_m_s: Outlook { called: "breezy", from: -5, to: 5 },
  gust_m_s: Outlook { called: "rough", from: 8, to: 12 },
}
