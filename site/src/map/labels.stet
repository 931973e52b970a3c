// The text on the map: how large it is, where it goes, and the room that's kept for it. Text can't
// be measured here, so that room is a guess. drawing.stet takes its sizes from this file, so change
// a size and the guesses beside it together.
import ../rules/mine { Mine, Passage, PlaceId }
import ./geometry { Area, Point, at_angle, canvas, open_angles, point_of }

// A place's label is its name, and perhaps a note, whose baseline is `note_drop` lower. A name's
// letters are guessed to be `letter_width` wide, which allows for a heading's being bold.
pub table Lettering | name_size: Int | letter_width: F64 | note_size: Int | note_drop: F64 {
  heading           | 19             | 12.0              | 17             | 21.0
  junction          | 17             | 10.0              | 15             | 17.0
}

// How far the largest of those reaches above and below its baseline.
const ascent = 16.0
const descent = 4.0

// Room is kept for at least this many of the name's letters. A note, such as "passing bay" or
// "Cutting 50%", is about as wide as ten.
const fewest_letters = 3
const fewest_letters_with_a_note = 10

// A heading's name has one of these baselines, which keep both lines off its disc. The label then
// reaches no farther than `heading_reach` from the middle.
const baseline_above = -60.0
const baseline_below = 54.0
const heading_reach = 80.0

// A junction's name is this far out from its middle, and a tenth more up or down. Its baseline is
// `middle_to_baseline` below that, to center the line.
const junction_reach = 42.0
const middle_to_baseline = 6.0

// Where a place's name is written, from the place's middle. One that's off to a side starts or ends
// there, and any other is centered.
pub data Label { x: F64, y: F64, lettering: Lettering, has_note: Bool }

pub fn Label.is_leftward(self) -> Bool { @x < -15.0 }

pub fn Label.is_rightward(self) -> Bool { @x > 15.0 }

pub fn Label.note_y(self) -> F64 { @y + @lettering.note_drop }

pub fn label_of(mine: Mine, place: PlaceId) -> Label {
  angle = open_angles(mine, place, 1)[0]
  if mine.is_heading(place) { return heading_label(point_of(mine, place).y, angle) }
  junction_label(angle, mine.is_bend(place) or mine.places[place].is_bay)
}

// It goes on the open side, unless that would put it off the map.
fn heading_label(middle_y: F64, open_angle: F64) -> Label {
  is_below = middle_y + heading_reach <= canvas.bottom
    and (0.0 < open_angle < 180.0 or middle_y - heading_reach < canvas.top)
  y = if is_below { baseline_below } else { baseline_above }
  Label { x: 0.0, y, lettering: :heading, has_note: true }
}

// One that's above its junction goes up a line, to make room for a note.
fn junction_label(open_angle: F64, has_note: Bool) -> Label {
  toward = at_angle(open_angle, junction_reach)
  lift = if has_note and toward.y < 0.0 { Lettering.junction.note_drop } else { 0.0 }
  y = toward.y * 1.1 + (middle_to_baseline - lift)
  Label { x: toward.x, y, lettering: :junction, has_note }
}

// Any note gets the room of a heading's, which is the lower.
pub fn label_area(mine: Mine, place: PlaceId) -> Area {
  label = label_of(mine, place)
  fewest = if label.has_note { fewest_letters_with_a_note } else { fewest_letters }
  width = F64(max(mine.places[place].name.char_count(), fewest)) * label.lettering.letter_width
  left = label.x
    - if label.is_leftward() { width } else if label.is_rightward() { 0.0 } else { width / 2.0 }
  depth = descent + if label.has_note { Lettering.heading.note_drop } else { 0.0 }
  Area { left, top: label.y - ascent, right: left + width, bottom: label.y + depth }.offset_by(
    point_of(mine, place)
  )
}

// A passage's length, such as "120 m", is written along it in this size.
pub const length_size = 15

// That's taken to be a line, this far above the baseline and this long each way from its middle,
// with `length_edge` all round.
const length_lift = 5.0
const length_reach = 16.0
const length_edge = 6.0

// The angle at which text along a passage isn't upside down.
pub fn slope_between(a: Point, b: Point) -> F64 { (a.angle_to(b) + 90.0).floor_mod(180.0) - 90.0 }

// How far the baseline of a passage's length is from its middle, which clears its wall.
pub fn length_rise(passage: Passage) -> F64 {
  if passage.width == :double { 30.0 } else { 19.0 }
}

pub fn length_area(mine: Mine, passage: Passage) -> Area {
  (a, b) = (point_of(mine, passage.a), point_of(mine, passage.b))
  slope = slope_between(a, b)
  middle = a.toward(b, 0.5).plus(at_angle(slope - 90.0, length_rise(passage) + length_lift))
  end = at_angle(slope, length_reach)
  Area.around(middle, end.x.abs() + length_edge, end.y.abs() + length_edge)
}
