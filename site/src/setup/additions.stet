// Adds things to a mine with a name, a spot and sizes that are ready to be corrected.
import ../map/geometry { Point, at_angle, open_angles, point_of }
import ../rules/cycle { Face, JobLengths, Stage }
import ../rules/mine { Machine, MachineId, Mine, Name, Passage, PassageId, Place, PlaceId, Spot }

const grid = 10
const reach = 160.0

const usual_face = Face {
  lengths: JobLengths { cut: 80, secure: 40, extend: 30 },
  tons: 450,
  due: :cut,
}

table usual_speed(stage: Stage) -> mine.Speed {
  :cut    => 12
  :secure => 20
  :extend => 30
}

// The nearest point of the grid that's on the map.
pub fn spot_near(point: Point) -> Spot {
  Spot {
    x: (point.x / F64(grid)).round().to_int_clamped(0, mine.map_width / grid) * grid,
    y: (point.y / F64(grid)).round().to_int_clamped(0, mine.map_height / grid) * grid,
  }
}

fn first_number(is_taken: fn(Int) -> Bool) -> Int {
  var number = 1
  while is_taken(number) { number += 1 }
  number
}

fn fresh_name(site: Mine, kind: Str) -> Name {
  "{kind} {first_number(number => site.is_name_taken("{kind} {number}"))}"
}

// Of the open directions from a junction, the one that ends farthest from any other place.
fn clear_spot(site: Mine, junction: PlaceId) -> Spot {
  here = point_of(site, junction)
  spots = open_angles(site, junction, 8).map(angle => spot_near(here.plus(at_angle(angle, reach))))
  spots.min_by(spot => -elbow_room(site, spot)) else panic("there are eight spots")
}

// Anything over 140 is plenty, and then the more open direction wins.
fn elbow_room(site: Mine, spot: Spot) -> Int {
  point = Point { x: F64(spot.x), y: F64(spot.y) }
  site.places.keys()
      .map(place => point.distance_to(point_of(site, place)).to_int_clamped(0, 140))
      .min()
    else 0
}

fn add_place(edit site: Mine, kind: Str, spot: Spot, face: Face?) -> PlaceId {
  id = PlaceId(first_number(number => site.places.has(PlaceId(number))))
  site.set_place(id, Place { name: fresh_name(site, kind), spot, face })
  id
}

pub fn add_first_junction(edit site: Mine) -> PlaceId {
  add_place(edit site, "Junction", Spot { x: 200, y: 300 }, none)
}

pub fn add_junction(edit site: Mine, from: PlaceId) -> PlaceId {
  id = add_place(edit site, "Junction", clear_spot(site, from), none)
  _ = join(edit site, from, id)
  id
}

pub fn add_heading(edit site: Mine, from: PlaceId) -> PlaceId {
  id = add_place(edit site, "Heading", clear_spot(site, from), usual_face)
  _ = join(edit site, from, id)
  id
}

// A new passage is single-width, and about as long as it's drawn.
pub fn join(edit site: Mine, a: PlaceId, b: PlaceId) -> PassageId {
  id = PassageId(first_number(number => site.passages.has(PassageId(number))))
  meters =
    (point_of(site, a).distance_to(point_of(site, b)) / 10.0).round().to_int_clamped(1, 200) * 10
  site.set_passage(id, Passage { a, b, meters, width: :single })
  id
}

// The junctions that a place could get a passage to. A heading is a dead end, so it has just one.
pub fn joinable(site: Mine, place: PlaceId) -> List<PlaceId> {
  own = site.passages.values().filter(passage => passage.touches(place))
  if site.is_heading(place) and not own.is_empty() { return [] }
  site.junctions()
    .filter(other => other != place and not own.any(passage => passage.touches(other)))
}

pub fn add_machine(edit site: Mine, stage: Stage) {
  id = MachineId(first_number(number => site.machines.has(MachineId(number))))
  place = site.junctions().first() else fail mine.LayoutError.no_such_place
  site.set_machine(id, Machine {
    name: fresh_name(site, stage.machine),
    stage,
    speed: usual_speed(stage),
    place,
  })
}
