// Divides the floor height into rises, and the walking line into goings. Both are done in whole
// numbers, so that nothing is lost to rounding.

pub type Micrometers = Int

// The rises from the lower floor to the upper one, in millimeters. The odd millimeters are spread
// up the stair, so that the steps keep to one slope.
pub fn rises(floor_height: Size, count: Size) -> List<Int> {
  require count > 0
  claim result.size == count
  claim result.sum() == floor_height
  claim every one in result {
    every other in result { one - other <= 1 }
  }

  // Nobody meets a step that's level with the last, or lower.
  claim if floor_height >= count {
    every rise in result { rise > 0 }
  }

  (least, spare) = (floor_height / count, floor_height % count)
  var found = List<Int>(), owed = 0
  for done in 0..count {
    invariant 0 <= owed < count and found.sum() * count + owed == floor_height * done
    invariant found.size == done and every rise in found { least <= rise <= least + 1 }

    owed += spare
    if owed >= count {
      owed -= count
      found.push(least + 1)
    } else {
      found.push(least)
    }
  }

  found
}

// The height above the lower floor that each rise reaches.
pub fn levels(each_rise: [Int]) -> List<Int> {
  claim result.size == each_rise.size
  claim every i, level in result { level == each_rise[..i + 1].sum() }

  List.filled_by(each_rise.size, i => each_rise[..i + 1].sum())
}

// How far along the walking line each step's front edge is, and last the upper floor's edge. What
// doesn't divide evenly is less than a micrometer for each step, and is left before the first.
pub fn stations(length: Size, steps: Size) -> List<Micrometers> {
  require steps > 0
  claim result.size == steps + 1
  claim every i in 0..steps { result[i + 1] - result[i] == length / steps }
  claim every i, station in result { station == length - (steps - i) * (length / steps) }
  claim 0 <= result[0] < steps and result[steps] == length

  going = length / steps
  List.filled_by(steps + 1, i => length - (steps - i) * going)
}
