// Where the machines that are at junctions are drawn, so that each can be read.
import ../rules/mine { MachineId, Mine, PlaceId }
import ./geometry { Area, Point, canvas, point_of }
import ./labels { label_area, length_area }

// `area` is what the mark covers, from its own middle. One that `stays_put` is only kept clear of.
pub data Mark { machine: MachineId, place: PlaceId, area: Area, stays_put: Bool }

const gap = 6.0

// How many rows and columns are tried on each side of a junction.
const reach = 12

// What's wrong with a spot, and how much farther from its junction a mark would go to avoid that.
table Flaw         | detour: F64 {
  nothing          | 0.0
  in_a_passage     | 50.0
  over_a_length    | 70.0
  over_a_name      | 200.0
  by_another_place | 2000.0
  hidden           | 20000.0
}

// What's on the map besides the machines. `names` also has the middle of each place.
type Scenery {
  places: List<Point>,
  names: List<Area>,
  lengths: List<Area>,
  passages: List<(Point, Point)>,
}

fn Scenery.new(mine: Mine) -> Scenery {
  places = mine.places.keys().map(id => point_of(mine, id))
  Scenery {
    names: mine.places.keys().map(id => label_area(mine, id))
      + places.map(place => Area.around(place, 10.0, 10.0)),
    places,
    lengths: mine.passages.values().map(passage => length_area(mine, passage)),
    passages: mine.passages.values().map(it => (point_of(mine, it.a), point_of(mine, it.b))),
  }
}

// The worst thing about covering `area` with a mark at `spot`, for the junction at `home`.
fn Scenery.flaw(self, home: Point, spot: Point, area: Area, taken: [Area]) -> Flaw {
  if not canvas.holds(area) or taken.any(other => other.overlaps(area)) { return :hidden }
  distance = spot.distance_to(home)
  if @places.any(place => place != home and spot.distance_to(place) < distance + gap) {
    return :by_another_place
  }

  if @names.any(name => name.overlaps(area)) { return :over_a_name }
  if @lengths.any(length => length.overlaps(area)) { return :over_a_length }
  is_in_the_road =
    @passages.any(((a, b)) => Area.around(spot.nearest_on(a, b), 13.0, 13.0).overlaps(area))
  if is_in_the_road { :in_a_passage } else { :nothing }
}

// The offsets from a junction to the middles of a grid's cells, each with room for `cell`.
fn grid_for(cell: Area) -> List<Point> {
  var offsets = List<Point>()
  for row in -reach..=reach {
    for column in -reach..=reach {
      offsets.push(Point {
        x: F64(column) * (cell.width() + gap),
        y: F64(row) * (cell.height() + gap),
      })
    }
  }

  offsets
}

// That grid round `home`, best first: the nearest, once each cell has the detour for its flaw.
fn Scenery.ranked_cells(self, home: Point, cell: Area, taken: [Area]) -> List<Point> {
  costed = grid_for(cell).map(offset => {
    spot = home.plus(offset)
    flaw = @flaw(home, spot, room_for(cell, spot), taken)
    ((spot.distance_to(home) + flaw.detour).to_int_clamped(), offset)
  })

  costed.sorted_by(((cost, _)) => cost).map(((_, offset)) => offset)
}

// What a mark at `spot` covers, with its half of the gap to the next.
fn room_for(area: Area, spot: Point) -> Area { area.offset_by(spot).grown(gap / 2.0) }

// How far from its junction each mark goes, unless it stays put. A junction's marks take the best
// cells of a grid that's centered on it, so they can't cover each other.
pub fn spread(mine: Mine, marks: [Mark]) -> Map<MachineId, Point> {
  scenery = Scenery(mine)
  var offsets = Map<MachineId, Point>()
  var taken =
    marks.filter(it => it.stays_put).map(it => it.area.offset_by(point_of(mine, it.place)))
  for junction, _ in mine.places {
    crowd = marks.filter(it => it.place == junction and not it.stays_put)
    var cell = crowd.first()?.area else continue
    for mark in crowd { cell = cell.including(mark.area) }

    home = point_of(mine, junction)
    ranked = scenery.ranked_cells(home, cell, taken)
    for at, mark in crowd {
      // Nothing limits how many machines a junction has, so a crowd that's larger than the grid
      // starts on its cells again.
      offset = ranked[at % ranked.size]
      offsets[mark.machine] = offset
      taken.push(room_for(mark.area, home.plus(offset)))
    }
  }

  offsets
}
