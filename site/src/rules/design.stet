// All that the builder measures or chooses. Everything else is worked out from a Design.
//
// Lengths are whole millimeters. On the plan, x runs from the left wall and y from the top one.
import json { Json }
import ../geometry/polygon { Bounds }
import ../geometry/vector { Vector }
import ./route { Route }

pub type FloorHeight = Int where 1000 <= it <= 5000
pub type FloorThickness = Int where 20 <= it <= 800
pub type Span = Int where 500 <= it <= 10_000
pub type Distance = Int where 0 <= it <= 10_000
pub type Width = Int where 550 <= it <= 1500
pub type RiseCount = Int where fewest_rises <= it <= most_rises
pub type Inset = Int where 200 <= it <= 500
pub type Spread = Int where 0 <= it <= widest_spread
pub type Nosing = Int where 0 <= it <= 60
pub type Thickness = Int where 15 <= it <= 100
pub type Limit = Int where 0 <= it <= 3000
pub type StringThickness = Int where 35 <= it <= 80
pub type HousingDepth = Int where 10 <= it <= 25
pub type Margin = Int where 20 <= it <= 100
pub type BelowFloor = Int where 0 <= it <= 300

pub const fewest_rises = 3
pub const most_rises = 30
pub const widest_spread = 6

pub data Design {
  house: House = House {},
  route: Route = Route { arrival: :right, offset: 0, flights: [1150, 1850], turns: [:right] },
  width: Width = 850,
  rise_count: RiseCount = 15,

  // How far the walking line is from the inner edge. With none, it's in the middle.
  inset: Inset? = none,

  // How many steps before and after a turn share in it. With none, the page chooses.
  spread: Spread? = none,

  timber: Timber = Timber {},
  limits: Limits = Limits {},
  strings: Strings = Strings {},
}

pub data House {
  floor_height: FloorHeight = 2783,
  floor_thickness: FloorThickness = 240,
  room_x: Span = 3600,
  room_y: Span = 2900,
  opening_x: Span = 2700,
  opening_y: Span = 1550,
  opening_left: Distance = 0,
  opening_top: Distance = 0,
}

pub data Timber {
  thickness: Thickness = 40,

  // How far each tread reaches back under the one above.
  nosing: Nosing = 30,

  is_grain_along_front: Bool = false,
}

pub data Limits {
  headroom: Limit = 2000,
  inner_end: Limit = 100,
  going: Limit = 240,
  rise: Limit = 190,
  floor_at_foot: Limit = 700,
}

// The sizes are kept while the strings are off.
pub data Strings {
  is_on: Bool = false,
  thickness: StringThickness = 50,
  housing_depth: HousingDepth = 20,

  // The least timber between a housing and its string's top or bottom edge.
  margin: Margin = 40,

  // Whether they're cut off level at the head, and how far below the upper floor.
  is_head_cut: Bool = false,
  below_floor: BelowFloor = 0,
}

pub Design is Json
pub House is Json
pub Timber is Json
pub Limits is Json
pub Strings is Json

// The height of the ceiling above the lower floor.
pub fn House.ceiling(self) -> Int { @floor_height - @floor_thickness }

pub fn House.room(self) -> Bounds {
  Bounds { low: Vector {}, high: Vector(F64(@room_x), F64(@room_y)) }
}

pub fn House.opening(self) -> Bounds {
  low = Vector(F64(@opening_left), F64(@opening_top))
  Bounds { low, high: low + Vector(F64(@opening_x), F64(@opening_y)) }
}

// A stair that's straight, or turns both ways, has no one inner edge, and is walked up the middle.
pub fn Design.walking_inset(self) -> F64 {
  if @route.has_inner_edge() and @inset is some(inset) { F64(inset) } else { F64(@width) / 2.0 }
}

// The height above the lower floor at which the builder wants the strings cut off, if he does.
pub fn Design.wanted_cut(self) -> Int? {
  if not (@strings.is_on and @strings.is_head_cut) { return none }
  @house.floor_height - @strings.below_floor
}

// How much room the stair takes on each side, outside its width.
pub fn Design.string_room(self) -> Int {
  if @strings.is_on { @strings.thickness } else { 0 }
}
