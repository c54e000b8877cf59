// Finds the strings that there's no room for.
import ../geometry/incline
import ../geometry/polygon
import ./design { Design }
import ./faces { Face }
import ./headroom
import ./strings { String }

pub type Clash = wall | upper_floor

// A string that's in a wall is named for that alone. Touching is allowed.
pub fn clash_of(design: Design, string: String) -> Clash? {
  claim (result == some(Clash.wall)) == is_outside_room(design, string.face)

  if is_in_wall(design, string.face) { return :wall }
  if strikes_upper_floor(design, string) { :upper_floor } else { none }
}

// Some corner of the string's footprint is a micrometer or more past a wall.
pub spec fn is_outside_room(design: Design, face: Face) -> Bool {
  (left, top, right, bottom) = (0.0, 0.0, F64(design.house.room_x), F64(design.house.room_y))
  any corner in face.footprint(design.strings.thickness) {
    left - corner.x >= 0.001
      or corner.x - right >= 0.001
      or top - corner.y >= 0.001
      or corner.y - bottom >= 0.001
  }
}

fn is_in_wall(design: Design, face: Face) -> Bool {
  claim result == is_outside_room(design, face)

  not headroom.corners_outside(design.house.room(), face.footprint(design.strings.thickness))
    .is_empty()
}

// A top edge never falls, so any part of a string is highest over one of that part's corners.
fn strikes_upper_floor(design: Design, string: String) -> Bool {
  (house, face) = (design.house, string.face)
  footprint = face.footprint(design.strings.thickness)
  covered = headroom.corners_outside(house.opening(), footprint)
  covered.any(
    corner => incline.height_at(string.top, face.along(corner))
      > F64(house.ceiling()) + polygon.hair
  )
}

// The well is the gap between the flights of a half turn, and both inner strings stand in it. No
// other stair has one.
pub fn well_for_strings(design: Design) -> Int {
  if design.route.is_half_turn() { 2 * design.string_room() } else { 0 }
}

pub fn is_well_too_narrow(design: Design) -> Bool {
  spec turns = design.route.turns
  claim result
    == (design.strings.is_on
      and turns.size == 2
      and turns[0] == turns[1]
      and design.route.flights[1] < 2 * design.strings.thickness)

  design.route.flights.get(1) is some(well) and well < well_for_strings(design)
}
