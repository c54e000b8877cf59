import ../rules/design { Design }
import ../rules/route { Route }
import ../rules/samples
import ../rules/stair { set_out }

fn advice(design: Design) -> Text { remedy(:narrow, set_out(design)) }

test "fanning is advised while there are square steps beside the turn" {
  expect advice(Design { spread: each(0..=2) })
    == "Fan more steps, or lengthen the flights beside the turn."
}

test "fanning isn't advised on Auto, at the widest spread, or once the flights are used up" {
  limits = Limits { inner_end: 200 }
  design = each(
    Design { limits },
    Design { limits, spread: 6 },
    Design { limits, spread: 2, rise_count: 8, route: Route(:right, 0, [500, 500], [:right]) },
    Design { ..samples.three_winders(), spread: 0 },
  )
  expect checks.inspect(set_out(design)).names_any(:narrow)
  expect advice(design) == "Lengthen the flights beside the turn."
}

test "a straight stair has nothing to fan" {
  expect advice(Design { ..samples.straight(), spread: 0 })
    == "Lengthen the flight, or use fewer rises."
}
