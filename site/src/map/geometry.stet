// Where things go on the map, in its own units.
import ../rules/mine { Mine, Passage, PlaceId }

// The margin leaves room for the labels of places at the very edge.
pub const margin = 40

// How far above or below its middle a heading's label goes.
const label_reach = 80.0

pub data Point { x: F64, y: F64 }

pub fn point_of(mine: Mine, place: PlaceId) -> Point {
  spot = mine.places[place].spot
  Point { x: F64(spot.x), y: F64(spot.y) }
}

pub fn Point.plus(self, other: Point) -> Point { Point { x: @x + other.x, y: @y + other.y } }

pub fn Point.toward(self, other: Point, share: F64) -> Point {
  Point { x: @x + (other.x - @x) * share, y: @y + (other.y - @y) * share }
}

// Angles are in degrees, clockwise from the right.
pub fn Point.angle_to(self, other: Point) -> F64 { (other.y - @y).atan2(other.x - @x).to_degrees() }

pub fn Point.distance_to(self, other: Point) -> F64 { (other.x - @x).hypot(other.y - @y) }

// The closest that the line between two points comes to this one.
pub fn Point.nearest_on(self, a: Point, b: Point) -> Point {
  along = (@x - a.x) * (b.x - a.x) + (@y - a.y) * (b.y - a.y)
  length = max(a.distance_to(b), 1.0)
  a.toward(b, (along / (length * length)).clamp(0.0, 1.0))
}

pub fn at_angle(angle: F64, distance: F64) -> Point {
  Point { x: angle.to_radians().cos() * distance, y: angle.to_radians().sin() * distance }
}

fn gap_between(one: F64, other: F64) -> F64 {
  ((one - other + 180.0).floor_mod(360.0) - 180.0).abs()
}

// The directions from a place that have the most room, best first. Each keeps as far as it can from
// the passages and from those before it.
pub fn open_angles(mine: Mine, place: PlaceId, count: Int) -> List<F64> {
  here = point_of(mine, place)
  var taken = List<F64>(), found = List<F64>()
  for _, passage in mine.passages {
    if passage.touches(place) {
      taken.push(here.angle_to(point_of(mine, passage.far_end(place))))
    }
  }

  for _ in 0..count {
    var best = 270.0, most_room = -1.0
    for turn in 0..24 {
      angle = F64((270 + turn * 15) % 360)
      var room = 180.0
      for other in taken { room = min(room, gap_between(angle, other)) }
      if room > most_room + 0.5 { (best, most_room) = (angle, room) }
    }

    taken.push(best)
    found.push(best)
  }

  found
}

pub data Area { left: F64, top: F64, right: F64, bottom: F64 }

pub const canvas = Area {
  left: 0.0,
  top: 0.0,
  right: F64(mine.map_width),
  bottom: F64(mine.map_height),
}.grown(F64(margin))

pub fn Area.around(middle: Point, across: F64, down: F64) -> Area {
  Area { left: -across, top: -down, right: across, bottom: down }.offset_by(middle)
}

pub fn Area.width(self) -> F64 { @right - @left }

pub fn Area.height(self) -> F64 { @bottom - @top }

pub fn Area.offset_by(self, offset: Point) -> Area {
  Area {
    left: @left + offset.x,
    top: @top + offset.y,
    right: @right + offset.x,
    bottom: @bottom + offset.y,
  }
}

pub fn Area.grown(self, edge: F64) -> Area {
  Area { left: @left - edge, top: @top - edge, right: @right + edge, bottom: @bottom + edge }
}

pub fn Area.including(self, other: Area) -> Area {
  Area {
    left: min(@left, other.left),
    top: min(@top, other.top),
    right: max(@right, other.right),
    bottom: max(@bottom, other.bottom),
  }
}

pub fn Area.holds(self, other: Area) -> Bool { @including(other) == self }

pub fn Area.overlaps(self, other: Area) -> Bool {
  @left < other.right and other.left < @right and @top < other.bottom and other.top < @bottom
}

// The first line of a place's label, from the place's middle. One that's off to a side starts or
// ends there, and any other is centered.
pub data Label { x: F64, y: F64, has_second_line: Bool }

pub fn Label.is_leftward(self) -> Bool { @x < -15.0 }

pub fn Label.is_rightward(self) -> Bool { @x > 15.0 }

pub fn label_of(mine: Mine, place: PlaceId) -> Label {
  angle = open_angles(mine, place, 1)[0]
  if mine.is_heading(place) {
    y = point_of(mine, place).y
    is_below =
      y + label_reach <= canvas.bottom and (0.0 < angle < 180.0 or y - label_reach < canvas.top)
    return Label { x: 0.0, y: if is_below { 54.0 } else { -60.0 }, has_second_line: true }
  }

  toward = at_angle(angle, 42.0)
  has_note = mine.is_bend(place) or mine.places[place].is_bay
  y = toward.y * 1.1 + if has_note and toward.y < 0.0 { -11.0 } else { 6.0 }
  Label { x: toward.x, y, has_second_line: has_note }
}

// Roughly what a place's label covers, since text can't be measured here.
pub fn label_area(mine: Mine, place: PlaceId) -> Area {
  label = label_of(mine, place)
  letters = max(mine.places[place].name.char_count(), if label.has_second_line { 10 } else { 3 })
  width = F64(letters) * if mine.is_heading(place) { 12.0 } else { 10.0 }
  left = label.x
    - if label.is_leftward() { width } else if label.is_rightward() { 0.0 } else { width / 2.0 }
  bottom = label.y + if label.has_second_line { 25.0 } else { 4.0 }
  Area { left, top: label.y - 16.0, right: left + width, bottom }.offset_by(point_of(mine, place))
}

// The angle at which text along a passage isn't upside down.
pub fn slope_between(a: Point, b: Point) -> F64 { (a.angle_to(b) + 90.0).floor_mod(180.0) - 90.0 }

// How far from a passage's middle its length is written.
pub fn length_rise(passage: Passage) -> F64 {
  if passage.width == :double { 30.0 } else { 19.0 }
}

pub fn length_area(mine: Mine, passage: Passage) -> Area {
  (a, b) = (point_of(mine, passage.a), point_of(mine, passage.b))
  slope = slope_between(a, b)
  middle = a.toward(b, 0.5).plus(at_angle(slope - 90.0, length_rise(passage) + 5.0))
  end = at_angle(slope, 16.0)
  Area.around(middle, end.x.abs() + 6.0, end.y.abs() + 6.0)
}
