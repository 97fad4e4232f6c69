// Where a row's matches lie. A match is 100 units long, y runs downward, and a row's center is at
// the origin.
import random
import vectors { Vec2, vec2 }
import ./repair { Place }
import ./symbols { Slot }

const column_width = 162.0

pub type Point = Vec2<F64>

// Where a match's middle is, and which way its head points, in degrees clockwise from the right.
pub data Pose { center: Point, angle: F64 }

// The x, y and angle of each position.
table slot_geometry(slot: Slot) -> (F64, F64, F64) {
  :top         => (0.0, -112.0, 0.0)
  :upper_left  => (-55.0, -56.0, 270.0)
  :upper_right => (55.0, -56.0, 90.0)
  :middle      => (0.0, 0.0, 180.0)
  :lower_left  => (-55.0, 56.0, 90.0)
  :lower_right => (55.0, 56.0, 90.0)
  :bottom      => (0.0, 112.0, 180.0)
  :bar         => (0.0, -8.0, 0.0)
  :lower_bar   => (0.0, 24.0, 180.0)
  :upright     => (0.0, -8.0, 270.0)
  :rising      => (0.0, -8.0, 308.0)
  :falling     => (0.0, -8.0, 232.0)
}

pub fn row_width(columns: Size) -> F64 { F64(columns) * column_width }

pub fn column_x(column: Size, columns: Size) -> F64 {
  (F64(column) + 0.5) * column_width - row_width(columns) / 2.0
}

// Each match lies a little askew, as if by hand. That depends only on its place, so a match that
// isn't moved lies the same way on both sides of a card.
pub fn pose_of(place: Place, columns: Size) -> Pose {
  (x, y, angle) = slot_geometry(place.slot)
  var rng = random.stream(place.column, Int(place.slot))
  nudge = vec2(rng.float() - 0.5, rng.float() - 0.5) * 2.0
  Pose {
    center: vec2(column_x(place.column, columns) + x, y) + nudge,
    angle: angle + (rng.float() - 0.5) * 4.0,
  }
}

pub fn Pose.direction(self) -> Point { vec2(@angle.to_radians().cos(), @angle.to_radians().sin()) }

pub fn Pose.transform(self) -> Text {
  "translate({coordinates(@center)}) rotate({@angle.to_fixed(1)})"
}

pub fn coordinates(point: Point) -> Text { "{point.x.to_fixed(1)} {point.y.to_fixed(1)}" }
