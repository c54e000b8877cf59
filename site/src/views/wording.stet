// Puts a stair's figures and faults into words.
import ../rules/checks { Fault, Flaw, Report }
import ../rules/design { Design, Limits }
import ../rules/faces { End, Name }
import ../rules/stair { Stair }

// Such as "7 × 185 + 8 × 186 = 2783".
pub fn sum_of_rises(stair: Stair) -> Text {
  var terms = List<Text>()
  for height in stair.lowest_rise()..=stair.highest_rise() {
    terms.push("{stair.rises.count(rise => rise == height)} × {height}")
  }

  terms.join(" + ") + " = {stair.rises.sum()}"
}

pub fn rise(stair: Stair) -> Text {
  (low, high) = (stair.lowest_rise(), stair.highest_rise())
  if low == high { "{low}" } else { "{low}–{high}" }
}

// It's rounded down, so that a going that's just short of its limit doesn't seem to meet it.
pub fn going(stair: Stair) -> Text {
  tenths = stair.steps[0].going / 100
  "{tenths / 10}.{tenths % 10}"
}

pub fn string_end(end: End, thickness: Int) -> Text {
  match end {
    :square => "cut plumb and square"
    :inner_mitre => "mitred, with its back {thickness} short of its face"
    :outer_mitre => "mitred, with its back {thickness} past its face"
  }
}

// Where the strings are cut off, and why, if that isn't where the builder wanted.
pub fn head_cut(design: Design, height: Int) -> Text {
  place = "The head is cut level, {height} above the lower floor."
  if design.wanted_cut() is some(wanted) and wanted < height {
    "{place} That's {height - wanted} higher than you asked, to keep the margin of {design.strings.margin} above the top tread."
  } else {
    place
  }
}

// What's wrong, and what to try.
pub fn describe(fault: Fault, stair: Stair, report: Report) -> (Text, Text) {
  limits = stair.design.limits
  match fault {
    :steps(flaw, numbers) =>
      ("{steps_are(numbers)} {complaint(flaw, limits)}.", remedy(flaw, stair))
    :strings(:wall, names) => (
      "{strings_do(names, "is", "are")} in the wall.",
      "Move the stair out from the wall, to leave room for its strings.",
    )
    :strings(:upper_floor, names) => (
      "{strings_do(names, "strikes", "strike")} the upper floor.",
      "Bring the stair further inside the opening, to leave room for its strings.",
    )
    :well_too_narrow => (
      "The well of {stair.design.route.flights[1]} is too narrow for two strings of {stair.design.strings.thickness}.",
      "Lengthen flight 2, or use thinner strings.",
    )
    :rise_too_high =>
      ("A rise of {stair.highest_rise()} is over your limit of {limits.rise}.", "Use more rises.")
    :treads_too_thick => (
      "Treads of {stair.design.timber.thickness} are thicker than a rise of {stair.lowest_rise()}.",
      "Use thinner treads, or fewer rises.",
    )
    :going_too_short => (
      "The going of {going(stair)} is under your limit of {limits.going}.",
      "Lengthen a flight, or use fewer rises.",
    )
    :foot_too_near_wall => (
      "The floor in front of step 1 is {report.floor_at_foot} deep, and you want {limits.floor_at_foot}.",
      "Shorten the lowest flight, or turn it away from the wall.",
    )
    :opening_outside_room =>
      ("The opening reaches past the room's walls.", "Check their measurements.")
  }
}

fn steps_are(numbers: [Int]) -> Text {
  steps = listed(numbers.map(number => "{number}"))
  if numbers.size == 1 { "Step {steps} is" } else { "Steps {steps} are" }
}

// Their names, and whichever of two verbs agrees with them.
fn strings_do(names: [Name], one: Str, several: Str) -> Text {
  listed(names.map(name => name.text())) + " " + if names.size == 1 { one } else { several }
}

fn listed(items: [Text]) -> Text {
  (others, last) = (items[..items.size - 1].join(", "), items[items.size - 1])
  if others.is_empty() { last } else { "{others} and {last}" }
}

fn complaint(flaw: Flaw, limits: Limits) -> Text {
  match flaw {
    :low => "short of {limits.headroom} headroom"
    :narrow => "narrower than {limits.inner_end} at the inner end"
    :in_wall => "in the wall"
  }
}

fn remedy(flaw: Flaw, stair: Stair) -> Text {
  match flaw {
    :low => "Bring more of the stair under the opening."
    :narrow if stair.course.turns.is_empty() => "Lengthen the flight, or use fewer rises."
    :narrow if stair.can_fan_more() => "Fan more steps, or lengthen the flights beside the turn."
    :narrow => "Lengthen the flights beside the turn."
    :in_wall => "Move the stair back into the room."
  }
}

expect steps_are([4]) == "Step 4 is"
expect steps_are([4, 5, 9]) == "Steps 4, 5 and 9 are"
