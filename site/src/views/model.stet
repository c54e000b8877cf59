// The stair as it will stand in its room, to show to whoever is paying for it.
import ../geometry/polygon { Bounds }
import ../geometry/vector { Segment, Vector }
import ../rules/design { House }
import ../rules/stair { Stair }
import ../workshop
import ./drafting { Frame }
import ./plan
import ./step_shape { StepShape }

const sheet = Vector(560.0, 500.0)

// The eye looks down at 25°, which shortens depths and heights by these factors.
const depth_scale = 0.423
const height_scale = 0.906

// `across` is the direction on the plan that runs from left to right in the picture.
data Camera { center: Vector, across: Vector, frame: Frame }

// The frame has room for every bearing, so the picture keeps its size as it turns.
fn Camera.new(stair: Stair, degrees: F64) -> Camera {
  (ground, angle) = (plan.subject(stair), degrees.to_radians())
  reach = Vector(1.0, depth_scale) * ground.extent().length() / 2.0
  height = Vector(0.0, F64(stair.design.house.floor_height) * height_scale)
  frame = Frame(Bounds { low: -reach - height, high: reach }, sheet, 2.0)
  Camera { center: ground.middle(), across: Vector(angle.cos(), -angle.sin()), frame }
}

fn Camera.project(self, point: Vector, height: Int) -> Vector {
  seen = (point - @center).seen_along(@across)
  Vector(seen.x, seen.y * depth_scale - F64(height) * height_scale)
}

fn Camera.level(self, corners: [Vector], height: Int) -> Text {
  @frame.shape(corners.map(corner => @project(corner, height)))
}

fn Camera.upright(self, foot: Segment, low: Int, high: Int) -> Text {
  @frame.shape([
    @project(foot.from, low),
    @project(foot.to, low),
    @project(foot.to, high),
    @project(foot.from, high),
  ])
}

// The faces that run from left to right. A step's outline goes anticlockwise, so those are its near
// ones, and a room's goes clockwise, so they're its far walls.
fn Camera.faces(self, corners: [Vector], low: Int, high: Int) -> Text {
  facing = polygon.sides(corners).filter(side => side.direction().dot(@across) > 0.0)
  facing.map(side => @upright(side, low, high)).join(" ")
}

// From outside the top turn, the steps on both sides of it face the eye.
fn best_bearing(stair: Stair) -> F64 {
  ahead = stair.design.route.arrival.outward()
  eye = stair.course.inner_side(stair.course.turns.size).of(ahead) - ahead * 0.6
  eye.x.atan2(eye.y).to_degrees()
}

pub view Model(stair: Stair) {
  var bearing = 0
  live camera = Camera(stair, best_bearing(stair) + F64(@bearing))
  live house = stair.design.house

  <section class="panel" id="model">
    <header><h2>"In the room"</h2><p>"Without its strings and rail."</p></header>
    <svg
      class="drawing"
      viewBox="0 0 {sheet.x} {sheet.y}"
      role="img"
      aria-label="The stair in its room"
    >
      <path class="far-wall" d={@camera.faces(@house.room().corners(), 0, @house.floor_height)}/>
      <path class="ground" d={@camera.level(@house.room().corners(), 0)}/>
      <path class="shadow" d={stair.steps.map(step => @camera.level(step.outline, 0)).join(" ")}/>

      // From above, nothing can hide what's higher than itself, so the steps are drawn from the
      // foot.
      for step in stair.steps {
        underside = step.level - min(step.rise, stair.design.timber.thickness)
        <path class="riser" d={@camera.upright(step.front, step.level - step.rise, underside)}/>
        <path class="riser" d={@camera.faces(step.outline, underside, step.level)}/>
        <StepShape
          step={step}
          path={@camera.level(step.outline, step.level)}
          on.click={workshop.select(step.number)}
        />
      }
      <UpperFloor house={@house} camera={@camera}/>
    </svg>
    <label class="bearing">
      "Walk round it" <input type="range" min="-180" max="180" value={edit @bearing}/>
    </label>
  </section>
}

// It's drawn as if it were glass.
view UpperFloor(house: House, camera: Camera) {
  live opening = camera.level(house.opening().corners(), house.floor_height)

  <g class="overlay">
    <path
      class="trimmer"
      d={camera.faces(house.opening().corners(), house.ceiling(), house.floor_height)}
    />
    <path
      class="ceiling"
      d="{camera.level(house.room().corners(), house.floor_height)} {@opening}"
    />
    <path class="opening" d={@opening}/>
  </g>
}
