// The parts of a map, which the plan and the layout editor both draw.
import ../rules/cycle { Stage }
import ../rules/mine { Mine, Passage, PlaceId }
import ../rules/schedule { Schedule }
import ../rules/snapshot { FaceState }
import ../rules/step { Step }
import ../stage_icon { StageIcon }
import ./badges { Badge, badges_at, half_height, marks_at_places, sign_radius }
import ./geometry { Point, margin, point_of }
import ./labels { Label }
import ./parking

pub const view_width = mine.map_width + 2 * margin

pub view Canvas(children: view(), ...svg) {
  <svg class="canvas" viewBox="{-margin} {-margin} {view_width} {mine.map_height + 2 * margin}" ...>
    children()
  </svg>
}

// `is_shut` is for a closure, which is in force at the minute that's shown.
pub view Tunnel(mine: Mine, passage: Passage, is_lit: Bool = false, is_shut: Bool = false) {
  live a = point_of(mine, passage.a)
  live b = point_of(mine, passage.b)
  live middle = @a.toward(@b, 0.5)
  live slope = labels.slope_between(@a, @b)

  <g class="tunnel" class.lit={is_lit} class.shut={is_shut} data-width={passage.width.name}>
    <line class="wall" x1={@a.x} y1={@a.y} x2={@b.x} y2={@b.y}/>
    <line class="floor" x1={@a.x} y1={@a.y} x2={@b.x} y2={@b.y}/>
    if passage.width == :double {
      <line class="lanes" x1={@a.x} y1={@a.y} x2={@b.x} y2={@b.y}/>
    }
    <g transform="translate({@middle.x} {@middle.y}) rotate({@slope})">
      <text class="length" font-size={labels.length_size} y={-labels.length_rise(passage)}>
        if passage.width == :closed or is_shut { "closed" } else { "{passage.meters} m" }
      </text>
    </g>
  </g>
}

// Marching dashes along a journey, in the direction of travel.
pub view Route(mine: Mine, journey: [Step], stage: Stage) {
  <g class="route" data-stage={stage.name}>
    for at, drive in journey key at {
      (from, to) = (point_of(mine, drive.from), point_of(mine, drive.to))
      <line x1={from.x} y1={from.y} x2={to.x} y2={to.y}/>
    }
  </g>
}

pub view PlaceMark(schedule: Schedule, place: PlaceId, minute: Int, is_lit: Bool = false) {
  live here = point_of(schedule.mine, place)
  live label = labels.label_of(schedule.mine, place)
  live name = schedule.mine.places[place].name

  <g class="place" class.lit={is_lit} transform="translate({@here.x} {@here.y})">
    if snapshot.face_state(schedule, place, minute) is some(face) {
      <HeadingMark name={@name} face={face} label={@label}/>
    } else {
      <JunctionMark name={@name} label={@label} is_bend={schedule.stretches.has_bend_at(place)}/>
    }
  </g>
}

// A place where machines can pass is a chamber, and a bend is no wider than its passages.
view JunctionMark(name: Str, label: Label, is_bend: Bool) {
  <circle class="chamber" class.bend={is_bend} r={if is_bend { 9 } else { 28 }}/>
  <g class.leftward={label.is_leftward()} class.rightward={label.is_rightward()}>
    <text class="name junction" font-size={label.lettering.name_size} x={label.x} y={label.y}>
      {name}
    </text>
    if label.has_note {
      <text class="room" font-size={label.lettering.note_size} x={label.x} y={label.note_y()}>
        if is_bend { "bend" } else { "passing bay" }
      </text>
    }
  </g>
}

view HeadingMark(name: Str, face: FaceState, label: Label) {
  <g class="heading" class.worked={face.is_being_worked} data-stage={face.due.name}>
    <circle class="glow" r="40"/>
    <circle class="face" r="27"/>
    <circle
      class="progress"
      r="27"
      pathLength="100"
      stroke-dasharray="{face.percent_done} 100"
      transform="rotate(-90)"
    />
    <StageIcon class="tool" stage={face.due} x="-13" y="-13" width="26" height="26"/>
    <text class="name" font-size={label.lettering.name_size} y={label.y}>{name}</text>
    <text class="state" font-size={label.lettering.note_size} y={label.note_y()}>
      if face.is_being_worked {
        "{face.due.doing} {face.percent_done}%"
      } else if face.is_paused {
        "Paused at {face.percent_done}%"
      } else {
        "to {face.due.name}"
      }
    </text>
  </g>
}

pub view Machines(schedule: Schedule, minute: F64) {
  live all = badges_at(schedule, minute)
  live marks = marks_at_places(schedule, @all)
  live offsets = parking.spread(schedule.mine, @marks)

  <g class="tethers">
    for mark in @marks key mark.machine {
      aside = @offsets.get(mark.machine) else continue
      home = point_of(schedule.mine, mark.place)
      <line x1={home.x} y1={home.y} x2={home.x + aside.x} y2={home.y + aside.y}/>
    }
  </g>

  // One that's driving by goes under those that are standing.
  for badge in @all.sorted_by(it => @offsets.has(it.machine)) key badge.machine {
    <MachineMark
      badge={badge}
      here={badge.position(schedule.mine, minute)}
      aside={@offsets.get(badge.machine) else badge.lane_offset(schedule.mine)}
    />
  }
}

view MachineMark(badge: Badge, here: Point, aside: Point) {
  <g
    class="machine"
    class.resting={badge.state.activity is :idle | :out_of_service | :stopped}
    class.held={badge.state.activity is :held(_)}
    data-stage={badge.stage.name}
    transform="translate({here.x} {here.y})"
  >
    <g class="aside" style.translate="{aside.x}px {aside.y}px">
      <rect
        x={-badge.half_width}
        y={-half_height}
        width={2.0 * badge.half_width}
        height={2.0 * half_height}
        rx="8"
      />
      <text font-size={badges.font_size} y="6">{badge.label}</text>
      if badge.has_sign() {
        <g class="stopped" transform="translate({badge.half_width} {-half_height})">
          <circle r={sign_radius}/>
          <path d="M-3.5 -6v12M3.5 -6v12"/>
        </g>
      }
    </g>
  </g>
}
