// Wings for the tests.
import ./wing { Degrees, Distance, Meters, Station, Twist, Width, Wing }

// Each station is its distance from the root, its width and its twist.
pub fn wing_of(stations: [(Distance, Width, Twist)], name: Str = "Sample") -> Wing {
  Wing {
    name,
    stations: stations.map(((at_m, width_m, twist_deg)) => Station { at_m, width_m, twist_deg }),
  }
}

// A cautious design, which should get round in any weather.
pub fn trainer(name: Str = "Trainer") -> Wing {
  wing_of([(0, 1.2, 0), (4, 0.95, 0), (7.5, 0.55, -1.5)], name)
}
