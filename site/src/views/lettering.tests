import test_tabs { BrowserTab, css }
import ../rules/design { Design, House, Strings, Timber }
import ../rules/route { Route }
import ../rules/samples { Choices }
import ../rules/stair { set_out }
import ../rules/string_boards
import ../rules/survey
import ../rules/treads { treads_of }
import ./helpers { attribute_of, drawn, open_with, points_of }
import ./shape_drawing { Paper }
import ./string_drawing
import ./tread_drawing

// The box that some 13-pixel lettering fills.
fn inked(words: Str, middle: Vector, along: Vector) -> List<Vector> {
  (half, up) = (along * 3.6 * F64(words.size), along.to_right() * 5.0)
  [middle - half - up, middle + half - up, middle + half + up, middle - half + up]
}

fn gap(one: [Vector], other: [Vector]) -> F64 {
  var least = F64.infinity()
  for side in survey.sides(one) {
    for part in 0..=20 {
      for line in survey.sides(other) {
        least = min(least, survey.distance(line, side.at(F64(part) / 20.0)))
      }
    }
  }

  least
}

// No figure is near a line, a letter or another figure.
fn expect_clear(figures: [List<Vector>], others: [List<Vector>]) {
  for i, figure in figures {
    for other in figures[..i] + others { expect gap(figure, other) >= 1.0 }
  }
}

fn drawn_caption(tab: BrowserTab, target: Str) -> List<Vector> {
  points =
    points_of(attribute_of(tab, target, "transform").replace("(", " ").replace(")", " ") + " 0")
  angle = points[1].x.to_radians()
  inked(tab.texts(css(target))[0], points[0], Vector(angle.cos(), angle.sin()))
}

fn drawn_figures(tab: BrowserTab, step: Int) -> List<List<Vector>> {
  figures = "#step-{step} .sides text"
  List.filled_by(tab.count(css(figures)), i => drawn_caption(tab, "{figures}:nth-child({i + 1})"))
}

test "the first design's figures are off the board's edges, and clear of each other"
    with test_tabs {
  tab = open_with(Design {})
  for step in [2, 6, 10] {
    lines = ["board", "tread"].map(part => drawn(tab, "#step-{step} .{part}"))
    expect_clear(drawn_figures(tab, step), lines)
  }

  expect tab.texts(css("#step-2 .sides text")) == ["850", "275", "851", "309"]
  expect tab.texts(css("#step-10 .sides text")) == ["851", "273", "850", "311"]

  // The two sides of the notch, which are 107 and 77, are left to the table.
  expect tab.texts(css("#step-6 .sides text")) == ["1021", "1070", "278", "392"]
}

fn boxes(labels: [Label]) -> List<List<Vector>> {
  labels.map(label => inked(label.words, label.spine.at(0.5), label.spine.direction()))
}

test "every tread's letters and figures are clear of its lines, and of each other" (
  seed: Int,
  strings: Strings,
) {
  for tread in treads_of(set_out(Design { ..samples.lifelike(seed), strings })) {
    Paper { size, frame } = tread_drawing.paper_for(tread.shape.board)
    edges = tread.shape.board.bounds().corners().map(corner => frame.place(corner))
    (letters, figures) = arrange(tread.shape.corners, frame, size, board_lines(edges), [])
    expect letters.size == tread.shape.corners.size and not figures.is_empty()
    expect_clear(boxes(letters + figures), [
      edges,
      tread.shape.corners.map(corner => frame.place(corner)),
    ])
  }
}

// A letter points to a corner that it's nearest to, or that a line from beside it ends at.
fn points_to(letter: Vector, own: Int, corners: [Vector], leaders: [Segment]) -> Bool {
  distance = (letter - corners[own]).length()
  corners.count(corner => (letter - corner).length() <= distance + 0.02) == 1
    or leaders.any(
      line => (line.from - corners[own]).length() < 0.02
        and (line.to - letter).length() < 8.0
        and line.length() >= 5.0
    )
}

fn drawn_at(tab: BrowserTab, target: Str) -> Vector {
  points_of("{attribute_of(tab, target, "x")} {attribute_of(tab, target, "y")}")[0]
}

// A selector for each element of a class on a sheet.
fn each_of(tab: BrowserTab, sheet: Str, class: Str) -> List<Text> {
  List.filled_by(
    tab.count(css("{sheet} .{class}")),
    i => "{sheet} .{class}:nth-child({i + 1} of .{class})",
  )
}

// The letters of a sheet's table that its drawing doesn't tie to their own corners.
fn stray_letters(tab: BrowserTab, sheet: Str) -> List<Text> {
  corners = drawn(tab, "{sheet} :is(.tread, .sawn)")
  leaders = each_of(tab, sheet, "leader").map(it => survey.sides(drawn(tab, it))[0])
  letters = tab.texts(css("{sheet} .letter"))
  expect letters == List.filled_by(corners.size, marks.letter)

  var strays = List<Text>()
  for i, target in each_of(tab, sheet, "letter") {
    if not points_to(drawn_at(tab, target), i, corners, leaders) { strays.push(letters[i]) }
  }

  strays
}

test "the letters at a winder's front edge and its tongue's tip aren't swapped" with test_tabs {
  tab = open_with(samples.with_flights([900, 1800]))
  rows = tab.texts(css("#step-5 td")).chunks(5).map(row => row[..4].join(" "))
  expect tab.texts(css("#step-5 header p")) == ["1317 × 398 × 40"]
  expect rows.size == 9 and rows[2..4] == ["C 1302 268 152.1°", "D 1317 282 90.0°"]
  expect stray_letters(tab, "#step-5").is_empty()
}

test "the letters at a deep tongue aren't swapped" with test_tabs {
  var design = samples.with_flights([1200, 1800])
  design.strings.housing_depth = 25
  tab = open_with(design)
  rows = tab.texts(css("#step-7 td")).chunks(5).map(row => row[..3].join(" "))
  expect rows.size == 8 and rows[2..4] == ["C 1176 17", "D 1194 0"]
  expect stray_letters(tab, "#step-7").is_empty()
}

test "on any tread or string, each letter points to its own corner, and none is covered" (
  choices: Choices,
) {
  stair = set_out(choices.design())
  for tread in treads_of(stair) {
    expect_legible(tread.shape, tread_drawing.paper_for(tread.shape.board), [])
  }

  for blank in string_boards.blanks(stair) {
    paper = string_drawing.paper_for(blank.shape.board)
    expect_legible(blank.shape, paper, blank.housing_outlines())
  }
}

fn expect_legible(shape: Shape, paper: Paper, housings: [List<Vector>]) {
  Paper { size, frame } = paper
  corners = shape.corners.map(corner => frame.place(corner))
  lines = board_lines(shape.board.bounds().corners().map(corner => frame.place(corner)))
    + housings.flat_map(slot => survey.sides(slot.map(corner => frame.place(corner))))
  (letters, _) = arrange(shape.corners, frame, size, lines, [])
  expect letters.map(letter => letter.words) == List.filled_by(corners.size, marks.letter)

  leaders = List.filled_by(corners.size, i => leader(corners[i], letters[i])).filter_map(it => it)
  (places, ink) = (letters.map(it => it.spine.at(0.5)), survey.sides(corners) + lines + leaders)
  for i, place in places {
    expect points_to(place, i, corners, leaders)
    expect 5.0 < place.x < size.x - 5.0 and 5.0 < place.y < size.y - 5.0
    expect places[..i].all(other => (other - place).length() > 13.0)
    expect ink.all(line => survey.distance(line, place) > 6.0)
  }
}

test "as they're drawn, letters point to their corners, and are clear of the captions"
    with test_tabs {
  set_time_limit(120s)

  // These crowd a letter toward a board's size, a going and a housing's number.
  design = each(
    Design {
      house: House { floor_height: 2100 },
      route: Route(:right, 50, [100, 100, 140], [:right, :right]),
      width: 1400,
      rise_count: 4,
      spread: 3,
      strings: Strings { is_on: true, housing_depth: 22 },
    },
    Design {
      route: Route(:right, 50, [0, 100, 100], [:left, :left]),
      width: 1300,
      rise_count: 4,
      inset: 470,
      spread: 2,
      timber: Timber { nosing: 20 },
      strings: Strings { is_on: true, housing_depth: 24 },
    },
    Design {
      route: Route(:right, 50, [0, 100, 460], [:left, :left]),
      width: 1300,
      rise_count: 6,
      inset: 240,
      spread: 3,
      timber: Timber { nosing: 40 },
      strings: Strings { is_on: true, housing_depth: 23 },
    },
    samples.cut_below(
      Design { ..samples.lifelike(90), strings: Strings { is_on: true, thickness: 48 } },
      237,
    ),
  )

  tab = open_with(design)
  sheets = List.filled_by(design.rise_count - 1, i => "#step-{i + 1}")
    + tab.texts(css("#strings h3")).map(name => "#strings [data-string='{name}']")
  for sheet in sheets {
    expect stray_letters(tab, sheet).is_empty()
    captions = (each_of(tab, sheet, "dimension") + each_of(tab, sheet, "going")).map(
      group => drawn_caption(tab, "{group} text")
    )
    expect_clear(upright(tab, sheet, "letter"), captions + upright(tab, sheet, "housed"))
  }
}

fn upright(tab: BrowserTab, sheet: Str, class: Str) -> List<List<Vector>> {
  (words, targets) = (tab.texts(css("{sheet} .{class}")), each_of(tab, sheet, class))
  List.filled_by(words.size, i => inked(words[i], drawn_at(tab, targets[i]), Vector(1.0, 0.0)))
}
