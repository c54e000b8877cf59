// Designs that several tests share.
import ../geometry/vector { Vector }
import ./design { Design, House, Inset, Nosing, RiseCount, Spread, Timber, Width }
import ./route { Edge, FlightLength, Hand, Route }

// Twelve goings of 250 and thirteen rises of 200, from x = 500 to x = 3500. The opening begins at
// x = 1100, which is two fifths of the way over step 3.
pub fn straight() -> Design {
  Design {
    house: House {
      floor_height: 2600,
      floor_thickness: 200,
      room_x: 4500,
      room_y: 2000,
      opening_x: 2400,
      opening_y: 900,
      opening_left: 1100,
      opening_top: 0,
    },
    route: Route(:right, 0, [3000], []),
    width: 800,
    rise_count: 13,
  }
}

// Just one turn, which three steps of 30° fill. Its inner corner is at (900, 900).
pub fn three_winders() -> Design {
  Design {
    house: House { opening_x: 900, opening_y: 900 },
    route: Route(:right, 0, [0, 0], [:right]),
    width: 900,
    rise_count: 4,
  }
}

// The values that any stair can be made from, for tests to generate.
pub data Choices {
  arrival: Edge,
  first: FlightLength,
  second: (Hand, FlightLength)?,
  third: (Hand, FlightLength)?,
  width: Width,
  rise_count: RiseCount,
  inset: Inset?,
  spread: Spread?,
  nosing: Nosing,
}

pub fn Choices.design(self) -> Design {
  bends = [@second, @third].filter_map(bend => bend)
  lengths = [Int(@first)] + bends.map(bend => Int(bend.1))
  Design {
    route: Route(@arrival, 0, lengths, bends.map(bend => bend.0)),
    width: @width,
    rise_count: @rise_count,
    inset: @inset,
    spread: @spread,
    timber: Timber { nosing: @nosing },
  }
}

pub fn is_at(point: Vector, x: F64, y: F64) -> Bool { (point - Vector(x, y)).length() < 0.1 }
