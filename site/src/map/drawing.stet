// The parts of a map, which the plan and the layout editor both draw.
import ../rules/cycle { Stage }
import ../rules/mine { MachineId, Mine, Passage, PlaceId }
import ../rules/schedule { Schedule }
import ../rules/snapshot { FaceState }
import ../rules/step { Step }
import ../stage_icon { StageIcon }
import ../wording { initials }
import ./geometry { Area, Label, Point, at_angle, margin, point_of }
import ./parking { Mark }

pub const view_width = mine.map_width + 2 * margin

pub view Canvas(children: view(), ...svg) {
  <svg class="canvas" viewBox="{-margin} {-margin} {view_width} {mine.map_height + 2 * margin}" ...>
    children()
  </svg>
}

// `is_shut` is for a closure, which is in force at the minute that's shown.
pub view Tunnel(mine: Mine, passage: Passage, is_lit: Bool = false, is_shut: Bool = false) {
  live a = point_of(mine, passage.a)
  live b = point_of(mine, passage.b)
  live middle = @a.toward(@b, 0.5)
  live slope = geometry.slope_between(@a, @b)

  <g class="tunnel" class.lit={is_lit} class.shut={is_shut} data-width={passage.width.name}>
    <line class="wall" x1={@a.x} y1={@a.y} x2={@b.x} y2={@b.y}/>
    <line class="floor" x1={@a.x} y1={@a.y} x2={@b.x} y2={@b.y}/>
    if passage.width == :double {
      <line class="lanes" x1={@a.x} y1={@a.y} x2={@b.x} y2={@b.y}/>
    }
    <g transform="translate({@middle.x} {@middle.y}) rotate({@slope})">
      <text class="length" y={-geometry.length_rise(passage)}>
        if passage.width == :closed or is_shut { "closed" } else { "{passage.meters} m" }
      </text>
    </g>
  </g>
}

// Marching dashes along a journey, in the direction of travel.
pub view Route(mine: Mine, journey: [Step], stage: Stage) {
  <g class="route" data-stage={stage.name}>
    for at, drive in journey key at {
      (from, to) = (point_of(mine, drive.from), point_of(mine, drive.to))
      <line x1={from.x} y1={from.y} x2={to.x} y2={to.y}/>
    }
  </g>
}

pub view PlaceMark(schedule: Schedule, place: PlaceId, minute: Int, is_lit: Bool = false) {
  live here = point_of(schedule.mine, place)
  live label = geometry.label_of(schedule.mine, place)
  live name = schedule.mine.places[place].name

  <g class="place" class.lit={is_lit} transform="translate({@here.x} {@here.y})">
    if snapshot.face_state(schedule, place, minute) is some(face) {
      <HeadingMark name={@name} face={face} label={@label}/>
    } else {
      <JunctionMark name={@name} label={@label} is_bend={schedule.stretches.has_bend_at(place)}/>
    }
  </g>
}

// A place where machines can pass is a chamber, and a bend is no wider than its passages.
view JunctionMark(name: Str, label: Label, is_bend: Bool) {
  <circle class="chamber" class.bend={is_bend} r={if is_bend { 9 } else { 28 }}/>
  <g class.leftward={label.is_leftward()} class.rightward={label.is_rightward()}>
    <text class="name junction" x={label.x} y={label.y}>{name}</text>
    if label.has_second_line {
      <text class="room" x={label.x} y={label.y + 17.0}>
        if is_bend { "bend" } else { "passing bay" }
      </text>
    }
  </g>
}

view HeadingMark(name: Str, face: FaceState, label: Label) {
  <g class="heading" class.worked={face.is_being_worked} data-stage={face.due.name}>
    <circle class="glow" r="40"/>
    <circle class="face" r="27"/>
    <circle
      class="progress"
      r="27"
      pathLength="100"
      stroke-dasharray="{face.percent_done} 100"
      transform="rotate(-90)"
    />
    <StageIcon class="tool" stage={face.due} x="-13" y="-13" width="26" height="26"/>
    <text class="name" y={label.y}>{name}</text>
    <text class="state" y={label.y + 21.0}>
      if face.is_being_worked {
        "{face.due.doing} {face.percent_done}%"
      } else if face.is_paused {
        "Paused at {face.percent_done}%"
      } else {
        "to {face.due.name}"
      }
    </text>
  </g>
}

// `minute` has a fraction, so that a machine glides when the shift is played.
pub view Machines(schedule: Schedule, minute: F64) {
  live marks = marks_at_places(schedule, minute)
  live offsets = parking.spread(schedule.mine, @marks)

  <g class="tethers">
    for mark in @marks key mark.machine {
      aside = @offsets.get(mark.machine) else continue
      home = point_of(schedule.mine, mark.place)
      <line x1={home.x} y1={home.y} x2={home.x + aside.x} y2={home.y + aside.y}/>
    }
  </g>

  // One that's driving by goes under those that are standing.
  for id in schedule.mine.machines.keys().sorted_by(it => @offsets.has(it)) key id {
    <MachineMark schedule={schedule} id={id} minute={minute} parked={@offsets.get(id)}/>
  }
}

const half_height = 14.0
const sign_radius = 12.0

fn half_width_of(label: Str) -> F64 { F64(max(19, 4 + 5 * label.char_count())) }

// The machines that are standing, or are just setting off and so haven't yet left their place.
fn marks_at_places(schedule: Schedule, minute: F64) -> List<Mark> {
  states = schedule.mine.machines
    .map((id, _) => (id, snapshot.machine_state(schedule, id, minute.floor().to_int_clamped())))
    .filter(((_, state)) => not (state.activity is :driving(drive) and minute > F64(drive.start)))

  states.map(((machine, state)) => {
    half_width = half_width_of(initials(schedule.mine.machines[machine].name))
    sign = if state.activity == :stopped { sign_radius } else { 0.0 }
    area = Area {
      left: -half_width,
      top: -half_height - sign,
      right: half_width + sign,
      bottom: half_height,
    }

    // One that's alone doesn't pull aside if it's setting off, or has no room to.
    is_alone = states.count(((_, other)) => other.place == state.place) == 1
    is_in_the_road = state.activity is :driving(_) or schedule.stretches.has_bend_at(state.place)
    stays_put = schedule.mine.is_heading(state.place) or is_alone and is_in_the_road
    Mark { machine, place: state.place, area, stays_put }
  })
}

view MachineMark(schedule: Schedule, id: MachineId, minute: F64, parked: Point?) {
  live machine = schedule.mine.machines[id]
  live state = snapshot.machine_state(schedule, id, minute.floor().to_int_clamped())
  live here = position(schedule.mine, @state, minute)
  live aside = parked else lane_offset(schedule.mine, @state)
  live label = initials(@machine.name)
  live half_width = half_width_of(@label)

  <g
    class="machine"
    class.resting={@state.activity is :idle | :out_of_service | :stopped}
    class.held={@state.activity is :held(_)}
    data-stage={@machine.stage.name}
    transform="translate({@here.x} {@here.y})"
  >
    <g class="aside" style.translate="{@aside.x}px {@aside.y}px">
      <rect
        x={-@half_width}
        y={-half_height}
        width={2.0 * @half_width}
        height={2.0 * half_height}
        rx="8"
      />
      <text y="6">{@label}</text>
      if @state.activity == :stopped {
        <g class="stopped" transform="translate({@half_width} {-half_height})">
          <circle r={sign_radius}/>
          <path d="M-3.5 -6v12M3.5 -6v12"/>
        </g>
      }
    </g>
  </g>
}

fn position(mine: Mine, state: snapshot.MachineState, minute: F64) -> Point {
  :driving(drive) = state.activity else return point_of(mine, state.place)
  share = (minute - F64(drive.start)) / F64(drive.minutes())
  point_of(mine, drive.from).toward(point_of(mine, drive.to), share)
}

// A machine keeps to the right in a double-width passage.
fn lane_offset(mine: Mine, state: snapshot.MachineState) -> Point {
  :driving(drive) = state.activity else return Point { x: 0.0, y: 0.0 }
  is_wide = drive.action is :drive(passage) and mine.passages[passage].width == :double
  bearing = point_of(mine, drive.from).angle_to(point_of(mine, drive.to))
  at_angle(bearing + 90.0, if is_wide { 15.0 } else { 0.0 })
}
