// Finds the strings that there's no room for.
import ../geometry/incline
import ../geometry/polygon
import ./design { Design }
import ./faces { Face }
import ./headroom
import ./route { Edge }
import ./strings { String }

pub type Clash = wall | upper_floor

// A string that's in a wall is named for that alone. Touching is allowed.
pub fn clash_of(design: Design, string: String) -> Clash? {
  if is_in_wall(design, string.face) { return :wall }
  if strikes_upper_floor(design, string) { :upper_floor } else { none }
}

fn is_in_wall(design: Design, face: Face) -> Bool {
  room = design.house.room()
  face.footprint(design.strings.thickness).any(corner => room.overshoot(corner) > polygon.hair)
}

// A top edge never falls, so any part of a string is highest over one of that part's corners.
fn strikes_upper_floor(design: Design, string: String) -> Bool {
  (house, face) = (design.house, string.face)
  footprint = face.footprint(design.strings.thickness)
  covered = Edge.all.flat_map(edge => headroom.part_beyond(house.opening(), edge, footprint))
  covered.any(
    corner => incline.height_at(string.top, face.along(corner))
      > F64(house.ceiling()) + polygon.hair
  )
}

// The well is the gap between the flights of a half turn.
pub fn is_well_too_narrow(design: Design) -> Bool {
  design.route.is_half_turn() and design.route.flights[1] < 2 * design.string_room()
}
