// The fields in which the builder gives his measurements, his stair and his limits.
import icons { Icon }
import widgets/tabs
import ../geometry/polygon
import ../rules/design { Design, House, Limits, Strings, widest_spread }
import ../rules/route { Edge, Hand, Route, most_turns }
import ../rules/strings { cut_level }
import ../workshop { change }
import ./number_field { NumberField }
import ./wording

table Topic | title: Str {
  house     | "House"
  stair     | "Stair"
  limits    | "Limits"
}

pub view Measurements(design: Design) {
  var topic = Topic.house

  <aside class="panel" aria-label="Measurements">
    <tabs.Tabs
      id="topics"
      aria-label="Topics"
      items={Topic.all}
      selected={@topic}
      on.select={@topic = value}
    >
      view label(item) { {item.title} }
    </tabs.Tabs>
    <tabs.Panel id="topics" class="fields">
      match @topic {
        :house => <HouseFields house={design.house}/>
        :stair => {
          <StepFields design={design}/>
          <RouteFields route={design.route}/>
          <StringFields strings={design.strings}/>
        }
        :limits => <LimitFields limits={design.limits}/>
      }
    </tabs.Panel>
    <p class="note">"All lengths are in millimeters."</p>
  </aside>
}

view HouseFields(house: House) {
  <fieldset>
    <legend>"Heights"</legend>
    <NumberField
      label="Floor to floor"
      min="1000"
      max="5000"
      value={house.floor_height}
      on.change={change(it => it.house.floor_height = value)}
    />
    <NumberField
      label="Upper floor's thickness"
      min="20"
      max="800"
      value={house.floor_thickness}
      on.change={change(it => it.house.floor_thickness = value)}
    />
    <p class="note">"That puts the ceiling at {house.ceiling()}."</p>
  </fieldset>
  <fieldset>
    <legend>"The opening in the ceiling"</legend>
    <NumberField
      label="Left to right"
      min="500"
      max="10000"
      value={house.opening_x}
      on.change={change(it => it.house.opening_x = value)}
    />
    <NumberField
      label="Top to bottom"
      min="500"
      max="10000"
      value={house.opening_y}
      on.change={change(it => it.house.opening_y = value)}
    />
    <NumberField
      label="From the left wall"
      min="0"
      max="10000"
      value={house.opening_left}
      on.change={change(it => it.house.opening_left = value)}
    />
    <NumberField
      label="From the top wall"
      min="0"
      max="10000"
      value={house.opening_top}
      on.change={change(it => it.house.opening_top = value)}
    />
  </fieldset>
  <fieldset>
    <legend>"The room below"</legend>
    <NumberField
      label="Left wall to right"
      min="500"
      max="10000"
      value={house.room_x}
      on.change={change(it => it.house.room_x = value)}
    />
    <NumberField
      label="Top wall to bottom"
      min="500"
      max="10000"
      value={house.room_y}
      on.change={change(it => it.house.room_y = value)}
    />
  </fieldset>
}

view StepFields(design: Design) {
  <fieldset>
    <legend>"Steps"</legend>
    <NumberField
      label="Number of rises"
      min="3"
      max="30"
      value={design.rise_count}
      on.change={change(it => it.rise_count = value)}
    />
    <NumberField
      label="Width"
      min="550"
      max="1500"
      value={design.width}
      on.change={change(it => it.width = value)}
    />
    if design.route.has_inner_edge() {
      <NumberField
        label="Walking line, from the inner edge"
        min="200"
        max="500"
        placeholder="middle"
        value={design.inset}
        on.change={change(it => it.inset = value)}
      />
    }
    if not design.route.turns.is_empty() {
      <label>
        "Extra steps fanned on each side of a turn"
        <select value={design.spread} on.change={change(it => it.spread = value)}>
          <option value="">"Auto"</option>
          for spread in 0..=widest_spread { <option value="{spread}">"{spread}"</option> }
        </select>
      </label>
    }
  </fieldset>
}

view RouteFields(route: Route) {
  live arc = polygon.round(workshop.layout.course.arc())

  <fieldset tabindex="-1">
    <legend>"From the foot up"</legend>
    for index, length in route.flights key index {
      <NumberField
        label="Flight {index + 1}"
        min="0"
        max="10000"
        value={length}
        on.change={workshop.set_route(route.with_flight(index, value))}
      />
      if route.turns.get(index) is some(hand) {
        <TurnRow
          index={index}
          hand={hand}
          on.remove={workshop.set_route(route.without_turn(index, @arc))}
        />
      }
    }
    <button
      disabled={route.turns.size == most_turns}
      on.click={workshop.set_route(route.with_another_turn(@arc))}
    >
      <Icon name={icons.plus}/>"Add a turn"
    </button>
  </fieldset>
  <fieldset>
    <legend>"Where it meets the opening"</legend>
    <label>
      "At its edge on the"
      <select
        value={route.arrival}
        on.change={workshop.set_route(Route { ..route, arrival: value, offset: 0 })}
      >
        for edge in Edge.all { <option value={edge.name}>{edge.name}</option> }
      </select>
    </label>
    <NumberField
      label="Along that edge"
      min="-10000"
      max="10000"
      value={route.offset}
      on.change={change(it => it.route.offset = value)}
    />
  </fieldset>
}

view TurnRow(index: Int, hand: Hand, on.remove) {
  <div class="turn">
    <span>"Turn {index + 1}"</span>
    <button class="ghost icon small" aria-label="Remove turn {index + 1}" on.click={on.remove()}>
      <Icon name={icons.trash_2}/>
    </button>
    <select
      aria-label="Way of turn {index + 1}"
      value={hand}
      on.change={change(it => it.route.turns[index] = value)}
    >
      for way in Hand.all { <option value={way.name}>{way.name}</option> }
    </select>
  </div>
}

view StringFields(strings: Strings) {
  <fieldset>
    <legend>"What carries the treads"</legend>
    <label>
      "Strings"
      <input
        type="checkbox"
        role="switch"
        checked={strings.is_on}
        on.change={change(it => it.strings.is_on = checked)}
      />
    </label>
    <NumberField
      label="String thickness"
      min="35"
      max="80"
      value={strings.thickness}
      on.change={change(it => it.strings.thickness = value)}
    />
    <NumberField
      label="Housing depth"
      min="10"
      max="25"
      value={strings.housing_depth}
      on.change={change(it => it.strings.housing_depth = value)}
    />
    <NumberField
      label="Margin"
      min="20"
      max="100"
      value={strings.margin}
      on.change={change(it => it.strings.margin = value)}
    />
    <p class="note">
      "The width is clear between the strings. The margin is from a housing to the string's edge."
    </p>
    <label>
      "Cut the head level"
      <input
        type="checkbox"
        role="switch"
        checked={strings.is_head_cut}
        on.change={change(it => it.strings.is_head_cut = checked)}
      />
    </label>
    <NumberField
      label="Below the upper floor"
      min="0"
      max="300"
      value={strings.below_floor}
      on.change={change(it => it.strings.below_floor = value)}
    />
    if cut_level(workshop.layout) is some(height) {
      <p class="note head-cut">{wording.head_cut(workshop.current, height)}</p>
    }
  </fieldset>
}

view LimitFields(limits: Limits) {
  <fieldset>
    <legend>"At least"</legend>
    <NumberField
      label="Headroom"
      min="0"
      max="3000"
      value={limits.headroom}
      on.change={change(it => it.limits.headroom = value)}
    />
    <NumberField
      label="Depth at the inner end"
      min="0"
      max="3000"
      value={limits.inner_end}
      on.change={change(it => it.limits.inner_end = value)}
    />
    <NumberField
      label="Going on the walking line"
      min="0"
      max="3000"
      value={limits.going}
      on.change={change(it => it.limits.going = value)}
    />
    <NumberField
      label="Floor in front of step 1"
      min="0"
      max="3000"
      value={limits.floor_at_foot}
      on.change={change(it => it.limits.floor_at_foot = value)}
    />
  </fieldset>
  <fieldset>
    <legend>"At most"</legend>
    <NumberField
      label="Rise"
      min="0"
      max="3000"
      value={limits.rise}
      on.change={change(it => it.limits.rise = value)}
    />
  </fieldset>
  <p class="note">"These limits are your own. The page doesn't know the building regulations."</p>
}
