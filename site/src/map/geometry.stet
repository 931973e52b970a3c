// Where things go on the map, in its own units.
import ../rules/mine { Mine, PlaceId }

// The margin leaves room for the labels of places at the very edge.
pub const margin = 40

pub data Point { x: F64, y: F64 }

pub fn point_of(mine: Mine, place: PlaceId) -> Point {
  spot = mine.places[place].spot
  Point { x: F64(spot.x), y: F64(spot.y) }
}

pub fn Point.plus(self, other: Point) -> Point { Point { x: @x + other.x, y: @y + other.y } }

pub fn Point.toward(self, other: Point, share: F64) -> Point {
  Point { x: @x + (other.x - @x) * share, y: @y + (other.y - @y) * share }
}

// Angles are in degrees, clockwise from the right.
pub fn Point.angle_to(self, other: Point) -> F64 { (other.y - @y).atan2(other.x - @x).to_degrees() }

pub fn Point.distance_to(self, other: Point) -> F64 { (other.x - @x).hypot(other.y - @y) }

// The closest that the line between two points comes to this one.
pub fn Point.nearest_on(self, a: Point, b: Point) -> Point {
  along = (@x - a.x) * (b.x - a.x) + (@y - a.y) * (b.y - a.y)
  length = max(a.distance_to(b), 1.0)
  a.toward(b, (along / (length * length)).clamp(0.0, 1.0))
}

pub fn at_angle(angle: F64, distance: F64) -> Point {
  Point { x: angle.to_radians().cos() * distance, y: angle.to_radians().sin() * distance }
}

fn gap_between(one: F64, other: F64) -> F64 {
  ((one - other + 180.0).floor_mod(360.0) - 180.0).abs()
}

// The directions from a place that have the most room, best first. Each keeps as far as it can from
// the passages and from those before it.
pub fn open_angles(mine: Mine, place: PlaceId, count: Int) -> List<F64> {
  here = point_of(mine, place)
  var taken = List<F64>(), found = List<F64>()
  for _, passage in mine.passages {
    if passage.touches(place) {
      taken.push(here.angle_to(point_of(mine, passage.far_end(place))))
    }
  }

  for _ in 0..count {
    var best = 270.0, most_room = -1.0
    for turn in 0..24 {
      angle = F64((270 + turn * 15) % 360)
      var room = 180.0
      for other in taken { room = min(room, gap_between(angle, other)) }
      if room > most_room + 0.5 { (best, most_room) = (angle, room) }
    }

    taken.push(best)
    found.push(best)
  }

  found
}

pub data Area { left: F64, top: F64, right: F64, bottom: F64 }

pub const canvas = Area {
  left: 0.0,
  top: 0.0,
  right: F64(mine.map_width),
  bottom: F64(mine.map_height),
}.grown(F64(margin))

pub fn Area.around(middle: Point, across: F64, down: F64) -> Area {
  Area { left: -across, top: -down, right: across, bottom: down }.offset_by(middle)
}

pub fn Area.width(self) -> F64 { @right - @left }

pub fn Area.height(self) -> F64 { @bottom - @top }

pub fn Area.offset_by(self, offset: Point) -> Area {
  Area {
    left: @left + offset.x,
    top: @top + offset.y,
    right: @right + offset.x,
    bottom: @bottom + offset.y,
  }
}

pub fn Area.grown(self, edge: F64) -> Area {
  Area { left: @left - edge, top: @top - edge, right: @right + edge, bottom: @bottom + edge }
}

pub fn Area.including(self, other: Area) -> Area {
  Area {
    left: min(@left, other.left),
    top: min(@top, other.top),
    right: max(@right, other.right),
    bottom: max(@bottom, other.bottom),
  }
}

pub fn Area.holds(self, other: Area) -> Bool { @including(other) == self }

pub fn Area.overlaps(self, other: Area) -> Bool {
  @left < other.right and other.left < @right and @top < other.bottom and other.top < @bottom
}
