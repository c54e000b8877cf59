// The fields in which the builder gives his measurements, his stair and his limits. Each repeats
// its type's range as `min` and `max`, so that the browser can say why an entry was refused.
import icons { Icon }
import widgets/tabs
import ../geometry/polygon
import ../rules/design { Design, House, Limits, Strings, widest_spread }
import ../rules/route { Edge, Hand, Route, most_turns }
import ../rules/strings { cut_level }
import ../workshop { change }
import ./wording

table Topic | title: Str {
  house     | "House"
  stair     | "Stair"
  limits    | "Limits"
}

pub view Measurements(design: Design) {
  var topic = Topic.house

  <aside class="panel" aria-label="Measurements">
    <tabs.Tabs
      id="topics"
      aria-label="Topics"
      items={Topic.all}
      selected={@topic}
      on.select={@topic = value}
    >
      view label(item) { {item.title} }
    </tabs.Tabs>
    <tabs.Panel id="topics" class="fields">
      match @topic {
        :house => <HouseFields house={design.house}/>
        :stair => {
          <StepFields design={design}/>
          <RouteFields route={design.route}/>
          <StringFields strings={design.strings}/>
        }
        :limits => <LimitFields limits={design.limits}/>
      }
    </tabs.Panel>
    <p class="note">"All lengths are in millimeters."</p>
  </aside>
}

view HouseFields(house: House) {
  <fieldset>
    <legend>"Heights"</legend>
    <label>
      "Floor to floor"
      <input
        type="number"
        min="1000"
        max="5000"
        value={house.floor_height}
        on.change={change(it => it.house.floor_height = value)}
      />
    </label>
    <label>
      "Upper floor's thickness"
      <input
        type="number"
        min="20"
        max="800"
        value={house.floor_thickness}
        on.change={change(it => it.house.floor_thickness = value)}
      />
    </label>
    <p class="note">"That puts the ceiling at {house.ceiling()}."</p>
  </fieldset>
  <fieldset>
    <legend>"The opening in the ceiling"</legend>
    <label>
      "Left to right"
      <input
        type="number"
        min="500"
        max="10000"
        value={house.opening_x}
        on.change={change(it => it.house.opening_x = value)}
      />
    </label>
    <label>
      "Top to bottom"
      <input
        type="number"
        min="500"
        max="10000"
        value={house.opening_y}
        on.change={change(it => it.house.opening_y = value)}
      />
    </label>
    <label>
      "From the left wall"
      <input
        type="number"
        min="0"
        max="10000"
        value={house.opening_left}
        on.change={change(it => it.house.opening_left = value)}
      />
    </label>
    <label>
      "From the top wall"
      <input
        type="number"
        min="0"
        max="10000"
        value={house.opening_top}
        on.change={change(it => it.house.opening_top = value)}
      />
    </label>
  </fieldset>
  <fieldset>
    <legend>"The room below"</legend>
    <label>
      "Left wall to right"
      <input
        type="number"
        min="500"
        max="10000"
        value={house.room_x}
        on.change={change(it => it.house.room_x = value)}
      />
    </label>
    <label>
      "Top wall to bottom"
      <input
        type="number"
        min="500"
        max="10000"
        value={house.room_y}
        on.change={change(it => it.house.room_y = value)}
      />
    </label>
  </fieldset>
}

view StepFields(design: Design) {
  <fieldset>
    <legend>"Steps"</legend>
    <label>
      "Number of rises"
      <input
        type="number"
        min="3"
        max="30"
        value={design.rise_count}
        on.change={change(it => it.rise_count = value)}
      />
    </label>
    <label>
      "Width"
      <input
        type="number"
        min="550"
        max="1500"
        value={design.width}
        on.change={change(it => it.width = value)}
      />
    </label>
    if design.route.has_inner_edge() {
      <label>
        "Walking line, from the inner edge"
        <input
          type="number"
          min="200"
          max="500"
          placeholder="middle"
          value={design.inset}
          on.change={change(it => it.inset = value)}
        />
      </label>
    }
    if not design.route.turns.is_empty() {
      <label>
        "Extra steps fanned on each side of a turn"
        <select value={design.spread} on.change={change(it => it.spread = value)}>
          <option value="">"Auto"</option>
          for spread in 0..=widest_spread { <option value="{spread}">"{spread}"</option> }
        </select>
      </label>
    }
  </fieldset>
}

view RouteFields(route: Route) {
  live arc = polygon.round(workshop.layout.course.arc())

  <fieldset tabindex="-1">
    <legend>"From the foot up"</legend>
    for index, length in route.flights key index {
      <label>
        "Flight {index + 1}"
        <input
          type="number"
          min="0"
          max="10000"
          value={length}
          on.change={workshop.set_route(route.with_flight(index, value))}
        />
      </label>
      if route.turns.get(index) is some(hand) {
        <TurnRow
          index={index}
          hand={hand}
          on.remove={workshop.set_route(route.without_turn(index, @arc))}
        />
      }
    }
    <button
      disabled={route.turns.size == most_turns}
      on.click={workshop.set_route(route.with_another_turn(@arc))}
    >
      <Icon name={icons.plus}/>"Add a turn"
    </button>
  </fieldset>
  <fieldset>
    <legend>"Where it meets the opening"</legend>
    <label>
      "At its edge on the"
      <select
        value={route.arrival}
        on.change={workshop.set_route(Route { ..route, arrival: value, offset: 0 })}
      >
        for edge in Edge.all { <option value={edge.name}>{edge.name}</option> }
      </select>
    </label>
    <label>
      "Along that edge"
      <input
        type="number"
        min="-10000"
        max="10000"
        value={route.offset}
        on.change={change(it => it.route.offset = value)}
      />
    </label>
  </fieldset>
}

view TurnRow(index: Int, hand: Hand, on.remove) {
  <div class="turn">
    <span>"Turn {index + 1}"</span>
    <button class="ghost icon small" aria-label="Remove turn {index + 1}" on.click={on.remove()}>
      <Icon name={icons.trash_2}/>
    </button>
    <select
      aria-label="Way of turn {index + 1}"
      value={hand}
      on.change={change(it => it.route.turns[index] = value)}
    >
      for way in Hand.all { <option value={way.name}>{way.name}</option> }
    </select>
  </div>
}

view StringFields(strings: Strings) {
  <fieldset>
    <legend>"What carries the treads"</legend>
    <label>
      "Strings"
      <input
        type="checkbox"
        role="switch"
        checked={strings.is_on}
        on.change={change(it => it.strings.is_on = checked)}
      />
    </label>
    <label>
      "String thickness"
      <input
        type="number"
        min="35"
        max="80"
        value={strings.thickness}
        on.change={change(it => it.strings.thickness = value)}
      />
    </label>
    <label>
      "Housing depth"
      <input
        type="number"
        min="10"
        max="25"
        value={strings.housing_depth}
        on.change={change(it => it.strings.housing_depth = value)}
      />
    </label>
    <label>
      "Margin"
      <input
        type="number"
        min="20"
        max="100"
        value={strings.margin}
        on.change={change(it => it.strings.margin = value)}
      />
    </label>
    <p class="note">
      "The width is clear between the strings. The margin is from a housing to the string's edge."
    </p>
    <label>
      "Cut the head level"
      <input
        type="checkbox"
        role="switch"
        checked={strings.is_head_cut}
        on.change={change(it => it.strings.is_head_cut = checked)}
      />
    </label>
    <label>
      "Below the upper floor"
      <input
        type="number"
        min="0"
        max="300"
        value={strings.below_floor}
        on.change={change(it => it.strings.below_floor = value)}
      />
    </label>
    if cut_level(workshop.layout) is some(height) {
      <p class="note head-cut">{wording.head_cut(workshop.current, height)}</p>
    }
  </fieldset>
}

view LimitFields(limits: Limits) {
  <fieldset>
    <legend>"At least"</legend>
    <label>
      "Headroom"
      <input
        type="number"
        min="0"
        max="3000"
        value={limits.headroom}
        on.change={change(it => it.limits.headroom = value)}
      />
    </label>
    <label>
      "Depth at the inner end"
      <input
        type="number"
        min="0"
        max="3000"
        value={limits.inner_end}
        on.change={change(it => it.limits.inner_end = value)}
      />
    </label>
    <label>
      "Going on the walking line"
      <input
        type="number"
        min="0"
        max="3000"
        value={limits.going}
        on.change={change(it => it.limits.going = value)}
      />
    </label>
    <label>
      "Floor in front of step 1"
      <input
        type="number"
        min="0"
        max="3000"
        value={limits.floor_at_foot}
        on.change={change(it => it.limits.floor_at_foot = value)}
      />
    </label>
  </fieldset>
  <fieldset>
    <legend>"At most"</legend>
    <label>
      "Rise"
      <input
        type="number"
        min="0"
        max="3000"
        value={limits.rise}
        on.change={change(it => it.limits.rise = value)}
      />
    </label>
  </fieldset>
  <p class="note">"These limits are your own. The page doesn't know the building regulations."</p>
}
