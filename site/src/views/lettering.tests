import test_tabs { BrowserTab, css }
import ../rules/design { Design, Strings }
import ../rules/samples
import ../rules/stair { set_out }
import ../rules/survey
import ./helpers { open_with, points_of }

// The box that some 13-pixel lettering fills.
fn inked(words: Str, middle: Vector, along: Vector) -> List<Vector> {
  (half, up) = (along * 3.6 * F64(words.size), along.to_right() * 5.0)
  [middle - half - up, middle + half - up, middle + half + up, middle - half + up]
}

fn gap(one: [Vector], other: [Vector]) -> F64 {
  var least = F64.infinity()
  for side in survey.sides(one) {
    for part in 0..=20 {
      for line in survey.sides(other) {
        least = min(least, survey.distance(line, side.at(F64(part) / 20.0)))
      }
    }
  }

  least
}

// No figure is near a line, a letter or another figure.
fn expect_clear(figures: [List<Vector>], others: [List<Vector>]) {
  for i, figure in figures {
    for other in figures[..i] + others { expect gap(figure, other) >= 1.0 }
  }
}

fn drawn_figures(tab: BrowserTab, step: Int) -> List<List<Vector>> {
  var found = List<List<Vector>>()
  for i, words in tab.texts(css("#step-{step} .sides text")) {
    transform = tab.attribute(css("#step-{step} .sides text:nth-child({i + 1})"), "transform")
      else panic("a figure has a place")
    points = points_of(transform.replace("(", " ").replace(")", " ") + " 0")
    angle = points[1].x.to_radians()
    found.push(inked(words, points[0], Vector(angle.cos(), angle.sin())))
  }

  found
}

test "the first design's figures are off the board's edges, and clear of each other"
    with test_tabs {
  tab = open_with(Design {})
  for step in [2, 6, 10] {
    lines = ["board", "tread"].map(
      part => points_of(tab.attribute(css("#step-{step} .{part}"), "d") else panic("it's drawn"))
    )
    expect_clear(drawn_figures(tab, step), lines)
  }

  expect tab.texts(css("#step-2 .sides text")) == ["850", "275", "851", "309"]
  expect tab.texts(css("#step-10 .sides text")) == ["851", "273", "850", "311"]

  // The two sides of the notch, which are 107 and 77, are left to the table.
  expect tab.texts(css("#step-6 .sides text")) == ["1021", "1070", "278", "392"]
}

fn boxes(labels: [Label]) -> List<List<Vector>> {
  labels.map(label => inked(label.words, label.spine.at(0.5), label.spine.direction()))
}

test "every tread's letters and figures are clear of its lines, and of each other" (
  seed: Int,
  strings: Strings,
) {
  for tread in boards.treads(set_out(Design { ..samples.lifelike(seed), strings })) {
    frame = Frame(tread.board.bounds(), Vector(400.0, 230.0), 30.0)
    edges = tread.board.bounds().corners().map(corner => frame.place(corner))
    (letters, figures) = arrange(tread.corners, frame, Vector(420.0, 250.0), board_lines(edges))
    expect letters.size == tread.corners.size and not figures.is_empty()
    expect_clear(boxes(letters + figures), [
      edges,
      tread.corners.map(corner => frame.place(corner)),
    ])
  }
}
