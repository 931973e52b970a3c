// The parts of a map, which the plan and the layout editor both draw.
import ../rules/cycle { Stage }
import ../rules/mine { MachineId, Mine, Passage, PlaceId }
import ../rules/schedule { Schedule }
import ../rules/snapshot { FaceState }
import ../rules/step { Step }
import ../stage_icon { StageIcon }
import ../wording { initials }
import ./geometry { Point, at_angle, open_angles, point_of }

// The margin leaves room for the labels of places at the very edge.
pub const margin = 40
pub const view_width = mine.map_width + 2 * margin

// How far above or below its middle a heading's label goes.
const label_reach = 80.0

pub view Canvas(children: view(), ...svg) {
  <svg class="canvas" viewBox="{-margin} {-margin} {view_width} {mine.map_height + 2 * margin}" ...>
    children()
  </svg>
}

// `is_shut` is for a closure, which is in force at the minute that's shown.
pub view Tunnel(mine: Mine, passage: Passage, is_lit: Bool = false, is_shut: Bool = false) {
  live a = point_of(mine, passage.a)
  live b = point_of(mine, passage.b)
  live middle = @a.toward(@b, 0.5)
  live slope = (@a.angle_to(@b) + 90.0).floor_mod(180.0) - 90.0

  <g class="tunnel" class.lit={is_lit} class.shut={is_shut} data-width={passage.width.name}>
    <line class="wall" x1={@a.x} y1={@a.y} x2={@b.x} y2={@b.y}/>
    <line class="floor" x1={@a.x} y1={@a.y} x2={@b.x} y2={@b.y}/>
    if passage.width == :double {
      <line class="lanes" x1={@a.x} y1={@a.y} x2={@b.x} y2={@b.y}/>
    }
    <g transform="translate({@middle.x} {@middle.y}) rotate({@slope})">
      <text class="length" y={if passage.width == :double { -30 } else { -19 }}>
        if passage.width == :closed or is_shut { "closed" } else { "{passage.meters} m" }
      </text>
    </g>
  </g>
}

// Marching dashes along a journey, in the direction of travel.
pub view Route(mine: Mine, journey: [Step], stage: Stage) {
  <g class="route" data-stage={stage.name}>
    for at, drive in journey key at {
      (from, to) = (point_of(mine, drive.from), point_of(mine, drive.to))
      <line x1={from.x} y1={from.y} x2={to.x} y2={to.y}/>
    }
  </g>
}

pub view PlaceMark(schedule: Schedule, place: PlaceId, minute: Int, is_lit: Bool = false) {
  live here = point_of(schedule.mine, place)
  live angle = open_angles(schedule.mine, place, 1)[0]
  live name = schedule.mine.places[place].name

  <g class="place" class.lit={is_lit} transform="translate({@here.x} {@here.y})">
    if snapshot.face_state(schedule, place, minute) is some(face) {
      has_room_below = @here.y + label_reach <= F64(mine.map_height + margin)
      has_room_above = @here.y - label_reach >= F64(-margin)
      <HeadingMark
        name={@name}
        face={face}
        is_label_below={has_room_below and (0.0 < @angle < 180.0 or not has_room_above)}
      />
    } else {
      <JunctionMark
        name={@name}
        angle={@angle}
        is_bend={schedule.stretches.has_bend_at(place)}
        is_bay={schedule.mine.places[place].is_bay}
      />
    }
  </g>
}

// A place where machines can pass is a chamber, and a bend is no wider than its passages.
view JunctionMark(name: Str, angle: F64, is_bend: Bool, is_bay: Bool) {
  live label = at_angle(angle, 42.0)
  live has_note = is_bend or is_bay
  live top = @label.y * 1.1 + if @has_note and @label.y < 0.0 { -11.0 } else { 6.0 }

  <circle class="chamber" class.bend={is_bend} r={if is_bend { 9 } else { 28 }}/>
  <g class.leftward={@label.x < -15.0} class.rightward={@label.x > 15.0}>
    <text class="name junction" x={@label.x} y={@top}>{name}</text>
    if @has_note {
      <text class="room" x={@label.x} y={@top + 17.0}>
        if is_bend { "bend" } else { "passing bay" }
      </text>
    }
  </g>
}

view HeadingMark(name: Str, face: FaceState, is_label_below: Bool) {
  live top = if is_label_below { 54 } else { -60 }

  <g class="heading" class.worked={face.is_being_worked} data-stage={face.due.name}>
    <circle class="glow" r="40"/>
    <circle class="face" r="27"/>
    <circle
      class="progress"
      r="27"
      pathLength="100"
      stroke-dasharray="{face.percent_done} 100"
      transform="rotate(-90)"
    />
    <StageIcon class="tool" stage={face.due} x="-13" y="-13" width="26" height="26"/>
    <text class="name" y={@top}>{name}</text>
    <text class="state" y={@top + 21}>
      if face.is_being_worked {
        "{face.due.doing} {face.percent_done}%"
      } else if face.is_paused {
        "Paused at {face.percent_done}%"
      } else {
        "to {face.due.name}"
      }
    </text>
  </g>
}

// `minute` has a fraction, so that a machine glides when the shift is played.
pub view MachineMark(schedule: Schedule, id: MachineId, minute: F64) {
  live machine = schedule.mine.machines[id]
  live state = snapshot.machine_state(schedule, id, minute.floor().to_int_clamped())
  live here = position(schedule.mine, @state, minute)
  live aside = offset(schedule, id, minute.floor().to_int_clamped())
  live label = initials(@machine.name)
  live half_width = max(19, 4 + 5 * @label.char_count())

  <g
    class="machine"
    class.resting={@state.activity is :idle | :out_of_service | :stopped}
    class.held={@state.activity is :held(_)}
    data-stage={@machine.stage.name}
    transform="translate({@here.x} {@here.y})"
  >
    <g class="aside" style.translate="{@aside.x}px {@aside.y}px">
      <rect x={-@half_width} y="-14" width={2 * @half_width} height="28" rx="8"/>
      <text y="6">{@label}</text>
      if @state.activity == :stopped {
        <g class="stopped" transform="translate({@half_width} -14)">
          <circle r="12"/>
          <path d="M-3.5 -6v12M3.5 -6v12"/>
        </g>
      }
    </g>
  </g>
}

fn position(mine: Mine, state: snapshot.MachineState, minute: F64) -> Point {
  :driving(drive) = state.activity else return point_of(mine, state.place)
  share = (minute - F64(drive.start)) / F64(drive.minutes())
  point_of(mine, drive.from).toward(point_of(mine, drive.to), share)
}

// A machine keeps to the right in a double-width passage, and pulls aside where there's room.
fn offset(schedule: Schedule, id: MachineId, minute: Int) -> Point {
  mine = schedule.mine
  state = snapshot.machine_state(schedule, id, minute)
  if state.activity is :driving(drive) {
    is_wide = drive.action is :drive(passage) and mine.passages[passage].width == :double
    bearing = point_of(mine, drive.from).angle_to(point_of(mine, drive.to))
    return at_angle(bearing + 90.0, if is_wide { 15.0 } else { 0.0 })
  }

  if mine.is_heading(state.place) { return Point { x: 0.0, y: 0.0 } }
  parked = mine.machines.keys().filter(other => {
    theirs = snapshot.machine_state(schedule, other, minute)
    theirs.place == state.place and theirs.activity is not :driving(_)
  })

  // If several were entered at one bend, they're spread out all the same, so that each can be seen.
  is_bend = schedule.stretches.has_bend_at(state.place)
  if is_bend and parked.size == 1 { return Point { x: 0.0, y: 0.0 } }

  // The most open direction has the junction's name in it.
  slot = 1 + (parked.find(id) else 0)
  at_angle(open_angles(mine, state.place, slot + 1)[slot], 36.0)
}
