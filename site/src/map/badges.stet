// The badge that stands for each machine, and where on the map it is at a given minute.
import ../rules/cycle { Stage }
import ../rules/mine { MachineId, Mine }
import ../rules/schedule { Schedule }
import ../rules/snapshot { MachineState }
import ../wording { initials }
import ./geometry { Area, Point, at_angle, point_of }
import ./parking { Mark }

// A badge has room for its initials in this size, at about 10 for a letter and 4 at each end.
pub const font_size = 16
pub const half_height = 14.0

fn half_width_of(label: Str) -> F64 { F64(max(19, 4 + 5 * label.char_count())) }

// A stopped machine has a sign on its badge's top right corner.
pub const sign_radius = 12.0

// Both the drawing and the room that's kept for it come from this. `is_at_place` says that the
// machine is standing, or is just setting off and so hasn't yet left.
pub data Badge {
  machine: MachineId,
  stage: Stage,
  state: MachineState,
  is_at_place: Bool,
  label: Text,
  half_width: F64,
}

// `minute` has a fraction, so that a machine glides when the shift is played.
pub fn badges_at(schedule: Schedule, minute: F64) -> List<Badge> {
  schedule.mine.machines.map((id, machine) => {
    state = snapshot.machine_state(schedule, id, minute.floor().to_int_clamped())
    label = initials(machine.name)
    Badge {
      machine: id,
      stage: machine.stage,
      is_at_place: not (state.activity is :driving(drive) and minute > F64(drive.start)),
      state,
      half_width: half_width_of(label),
      label,
    }
  })
}

pub fn Badge.has_sign(self) -> Bool { @state.activity == :stopped }

fn Badge.area(self) -> Area {
  sign = if @has_sign() { sign_radius } else { 0.0 }
  Area {
    left: -@half_width,
    top: -half_height - sign,
    right: @half_width + sign,
    bottom: half_height,
  }
}

// The badges that are at places, as marks to be spread.
pub fn marks_at_places(schedule: Schedule, badges: [Badge]) -> List<Mark> {
  standing = badges.filter(badge => badge.is_at_place)
  standing.map(badge => {
    place = badge.state.place

    // One that's alone doesn't pull aside if it's setting off, or has no room to.
    is_alone = standing.count(other => other.state.place == place) == 1
    is_in_the_road = badge.state.activity is :driving(_) or schedule.stretches.has_bend_at(place)
    stays_put = schedule.mine.is_heading(place) or is_alone and is_in_the_road
    Mark { machine: badge.machine, place, area: badge.area(), stays_put }
  })
}

pub fn Badge.position(self, mine: Mine, minute: F64) -> Point {
  :driving(drive) = @state.activity else return point_of(mine, @state.place)
  share = (minute - F64(drive.start)) / F64(drive.minutes())
  point_of(mine, drive.from).toward(point_of(mine, drive.to), share)
}

// A machine keeps to the right in a double-width passage.
pub fn Badge.lane_offset(self, mine: Mine) -> Point {
  :driving(drive) = @state.activity else return Point { x: 0.0, y: 0.0 }
  is_wide = drive.action is :drive(passage) and mine.passages[passage].width == :double
  bearing = point_of(mine, drive.from).angle_to(point_of(mine, drive.to))
  at_angle(bearing + 90.0, if is_wide { 15.0 } else { 0.0 })
}
