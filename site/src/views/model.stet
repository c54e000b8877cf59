// The stair as it will stand in its room, to show to whoever is paying for it.
import ../geometry/polygon { Bounds }
import ../geometry/vector { Segment, Vector }
import ../rules/design { House }
import ../rules/faces { Face, Name }
import ../rules/stair { Stair, Step }
import ../rules/strings { String }
import ../workshop
import ./drafting { Frame }
import ./plan
import ./step_shape { StepShape }

const sheet = Vector(560.0, 500.0)

// The eye looks down at 25°, which shortens depths and heights by these factors.
const depth_scale = 0.423
const height_scale = 0.906

// `across` is the direction on the plan that runs from left to right in the picture.
data Camera { center: Vector, across: Vector, frame: Frame }

// The frame has room for every bearing, so the picture keeps its size as it turns.
fn Camera.new(stair: Stair, degrees: F64) -> Camera {
  (ground, angle) = (plan.subject(stair), degrees.to_radians())
  reach = Vector(1.0, depth_scale) * ground.extent().length() / 2.0
  height = Vector(0.0, F64(stair.design.house.floor_height) * height_scale)
  frame = Frame(Bounds { low: -reach - height, high: reach }, sheet, 2.0)
  Camera { center: ground.middle(), across: Vector(angle.cos(), -angle.sin()), frame }
}

fn Camera.project(self, point: Vector, height: Int) -> Vector { @see(point, F64(height)) }

fn Camera.see(self, point: Vector, height: F64) -> Vector {
  seen = (point - @center).seen_along(@across)
  Vector(seen.x, seen.y * depth_scale - height * height_scale)
}

// The direction on the plan that leads to the eye.
fn Camera.toward(self) -> Vector { @across.to_right() }

fn Camera.level(self, corners: [Vector], height: Int) -> Text {
  @frame.shape(corners.map(corner => @project(corner, height)))
}

fn Camera.upright(self, foot: Segment, low: Int, high: Int) -> Text {
  @frame.shape([
    @project(foot.from, low),
    @project(foot.to, low),
    @project(foot.to, high),
    @project(foot.from, high),
  ])
}

// The faces that run from left to right. A step's outline goes anticlockwise, so those are its near
// ones, and a room's goes clockwise, so they're its far walls.
fn Camera.faces(self, corners: [Vector], low: Int, high: Int) -> Text {
  facing = polygon.sides(corners).filter(side => side.direction().dot(@across) > 0.0)
  facing.map(side => @upright(side, low, high)).join(" ")
}

// What's seen of a string between two heights: its face or its back, and the edges that face the
// eye.
data Slice { key string: Name, is_in_front: Bool, side: Text, rim: Text }

// A string is drawn a rise at a time, behind or in front of the step that's at that height.
fn Camera.slice(self, stair: Stair, string: String, step: Step) -> Slice? {
  (face, thickness) = (string.face, stair.design.strings.thickness)
  var band = polygon.clip(string.outline(thickness), point => point.y - F64(step.level - step.rise))
  if step.number < stair.steps.size {
    band = polygon.clip(band, point => F64(step.level) - point.y)
  }

  if band.is_empty() { return none }

  shows_back = face.outward().dot(@toward()) > 0.0
  is_inside =
    (stair.course.walking_point(step.station_at(0.5)) - face.start).dot(face.outward()) < 0.0
  depth = if shows_back { F64(thickness) } else { 0.0 }
  side = polygon.clip(
    polygon.clip(band, point => point.x + face.lower.overrun * depth),
    point => face.length + face.upper.overrun * depth - point.x,
  )

  rims = polygon.sides(band).filter(edge => @shows_rim(face, edge)).map(edge => @frame.shape([
    @on_string(face, edge.from, 0.0),
    @on_string(face, edge.to, 0.0),
    @on_string(face, edge.to, F64(thickness)),
    @on_string(face, edge.from, F64(thickness)),
  ]))

  Slice {
    string: face.name,
    is_in_front: shows_back == is_inside,
    side: if side.is_empty() {
      ""
    } else {
      @frame.shape(side.map(point => @on_string(face, point, depth)))
    },
    rim: rims.join(" "),
  }
}

// A mitre is hidden by the next string.
fn Camera.shows_rim(self, face: Face, edge: Segment) -> Bool {
  run = edge.direction()
  if run.x == 0.0 and (if run.y > 0.0 { face.upper } else { face.lower }) != :square {
    return false
  }

  run.y * face.ahead.dot(@toward()) * height_scale > run.x * depth_scale
}

// A point of a string's outline, at a depth where a mitre may have cut it back.
fn Camera.on_string(self, face: Face, point: Vector, depth: F64) -> Vector {
  along = min(max(point.x, -face.lower.overrun * depth), face.length + face.upper.overrun * depth)
  @see(face.at(along, depth: depth), point.y)
}

// From outside the top turn, the steps on both sides of it face the eye.
fn best_bearing(stair: Stair) -> F64 {
  ahead = stair.design.route.arrival.outward()
  eye = stair.course.inner_side(stair.course.turns.size).of(ahead) - ahead * 0.6
  eye.x.atan2(eye.y).to_degrees()
}

pub view Model(stair: Stair) {
  var bearing = 0
  live camera = Camera(stair, best_bearing(stair) + F64(@bearing))
  live house = stair.design.house
  live developed = strings.develop(stair)

  <section class="panel" id="model">
    <header>
      <h2>"In the room"</h2>
      <p>
        if stair.design.strings.is_on {
          "Without its rail."
        } else {
          "Without its strings and rail."
        }
      </p>
    </header>
    <svg
      class="drawing"
      viewBox="0 0 {sheet.x} {sheet.y}"
      role="img"
      aria-label="The stair in its room"
    >
      <path class="far-wall" d={@camera.faces(@house.room().corners(), 0, @house.floor_height)}/>
      <path class="ground" d={@camera.level(@house.room().corners(), 0)}/>
      <path class="shadow" d={stair.steps.map(step => @camera.level(step.outline, 0)).join(" ")}/>

      // From above, nothing can hide what's higher than itself, so the steps are drawn from the
      // foot.
      for step in stair.steps {
        underside = step.level - min(step.rise, stair.design.timber.thickness)
        slices = @developed.filter_map(string => @camera.slice(stair, string, step))
        <Slices slices={slices.filter(slice => not slice.is_in_front)}/>
        <path class="riser" d={@camera.upright(step.front, step.level - step.rise, underside)}/>
        <path class="riser" d={@camera.faces(step.outline, underside, step.level)}/>
        <StepShape
          step={step}
          path={@camera.level(step.outline, step.level)}
          on.click={workshop.select(step.number)}
        />
        <Slices slices={slices.filter(slice => slice.is_in_front)}/>
      }
      <UpperFloor house={@house} camera={@camera}/>
    </svg>
    <label class="bearing">
      "Walk round it" <input type="range" min="-180" max="180" value={edit @bearing}/>
    </label>
  </section>
}

view Slices(slices: List<Slice>) {
  for slice in slices {
    <g
      class="slice overlay"
      class.faulty={workshop.report.clash(slice.string) is not none}
      data-string={slice.string.text()}
    >
      <path class="rim" d={slice.rim}/>
      <path d={slice.side}/>
    </g>
  }
}

// It's drawn as if it were glass.
view UpperFloor(house: House, camera: Camera) {
  live opening = camera.level(house.opening().corners(), house.floor_height)

  <g class="overlay">
    <path
      class="trimmer"
      d={camera.faces(house.opening().corners(), house.ceiling(), house.floor_height)}
    />
    <path
      class="ceiling"
      d="{camera.level(house.room().corners(), house.floor_height)} {@opening}"
    />
    <path class="opening" d={@opening}/>
  </g>
}
