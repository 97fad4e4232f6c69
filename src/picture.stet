// Draws rows of matches. A match is 100 units long, y runs downward, and a row is centered on (0,
// 0).
import markup
import random
import vectors { Vec2, vec2 }
import ./repair { Move, Place, Repair }
import ./symbols { Slot, Symbol }

// The shapes and gradients that pictures refer to. A file needs them once.
pub const definitions: Html = embed "definitions.html"

const column_width = 162.0

// The colors of the first move and the second.
const inks: [Str] = ["#7fe3ff", "#ffa3e0"]

type Point = Vec2<F64>

// Where a match's middle is, and which way its head points, in degrees clockwise from the right.
data Pose { center: Point, angle: F64 }

// The x, y and angle of each position.
table slot_geometry(slot: Slot) -> (F64, F64, F64) {
  :top         => (0.0, -112.0, 0.0)
  :upper_left  => (-55.0, -56.0, 270.0)
  :upper_right => (55.0, -56.0, 90.0)
  :middle      => (0.0, 0.0, 180.0)
  :lower_left  => (-55.0, 56.0, 90.0)
  :lower_right => (55.0, 56.0, 90.0)
  :bottom      => (0.0, 112.0, 180.0)
  :bar         => (0.0, -8.0, 0.0)
  :lower_bar   => (0.0, 24.0, 180.0)
  :upright     => (0.0, -8.0, 270.0)
  :rising      => (0.0, -8.0, 308.0)
  :falling     => (0.0, -8.0, 232.0)
}

fn row_width(columns: Size) -> F64 { F64(columns) * column_width }

// The largest scale at which a row fits in a box, with room around it for arrows.
pub fn scale_to_fit(columns: Size, across: F64, down: F64) -> F64 {
  min(across / (row_width(columns) + 80.0), down / 350.0)
}

fn column_x(column: Size, columns: Size) -> F64 {
  (F64(column) + 0.5) * column_width - row_width(columns) / 2.0
}

// Each match lies a little askew, as if by hand. That depends only on its place, so a match that
// isn't moved lies the same way on both sides of a card.
fn pose_of(place: Place, columns: Size) -> Pose {
  (x, y, angle) = slot_geometry(place.slot)
  var rng = random.stream(place.column, Int(place.slot))
  nudge = vec2(rng.float() - 0.5, rng.float() - 0.5) * 2.0
  Pose {
    center: vec2(column_x(place.column, columns) + x, y) + nudge,
    angle: angle + (rng.float() - 0.5) * 4.0,
  }
}

fn Pose.direction(self) -> Point { vec2(@angle.to_radians().cos(), @angle.to_radians().sin()) }

fn Pose.transform(self) -> Text {
  "translate({coordinates(@center)}) rotate({@angle.to_fixed(1)})"
}

fn coordinates(point: Point) -> Text { "{point.x.to_fixed(1)} {point.y.to_fixed(1)}" }

fn draw_match(pose: Pose) -> Html {
  shadow = Pose { ..pose, center: pose.center + vec2(2.0, 3.5) }
  """
    <use href="#shadow" transform="{shadow.transform()}"/>
    <use href="#match" transform="{pose.transform()}"/>

    """
}

pub fn draw_row(row: [Symbol]) -> Html {
  var mats = List<Html>()
  for column, symbol in row {
    if symbol.is_digit() { mats.push(draw_mat(column_x(column, row.size))) }
  }

  "{mats}{repair.places(row).map(place => draw_match(pose_of(place, row.size)))}"
}

// A faint mat marks a digit's place, and so shows which way a 1 can grow.
fn draw_mat(x: F64) -> Html {
  """
    <rect x="{(x - 75.0).to_fixed(1)}" y="-134" width="150" height="268" rx="12" fill="#fff" opacity="0.06"/>

    """
}

// Draws every symbol as one row. It's in ink, so that nobody takes it for matches to move.
pub fn draw_chart() -> Html {
  var strokes = List<Html>()
  for place in repair.places(Symbol.all) {
    pose = pose_of(place, Symbol.all.size)
    strokes.push("<use href=\"#stroke\" transform=\"{pose.transform()}\"/>\n")
  }

  "{strokes}"
}

// Draws the false equation, with an arrow from each match that moves to the gap that it fills.
pub fn draw_moves(printed: [Symbol], moves: [Move]) -> Html {
  var marks = List<Html>(), arrows = List<Html>()
  for index, route in routes(moves, printed.size) {
    marks.push(draw_halo(pose_of(moves[index].source, printed.size), inks[index]))
    marks.push(draw_gap(pose_of(moves[index].target, printed.size), inks[index]))
    arrows.push(draw_arrow(route, inks[index]))
  }

  "{marks}{draw_row(printed)}{arrows}"
}

// Draws the true equation, and marks the matches that were moved.
pub fn draw_answer(fix: Repair) -> Html {
  var halos = List<Html>()
  for index, move in fix.moves {
    halos.push(draw_halo(pose_of(move.target, fix.answer.size), inks[index]))
  }

  "{halos}{draw_row(fix.answer)}"
}

fn draw_halo(pose: Pose, ink: Str) -> Html {
  "<use href=\"#halo\" stroke=\"{ink}\" transform=\"{pose.transform()}\"/>\n"
}

fn draw_gap(pose: Pose, ink: Str) -> Html {
  "<use href=\"#gap\" stroke=\"{ink}\" transform=\"{pose.transform()}\"/>\n"
}

// A quadratic Bézier curve.
data Curve { start: Point, control: Point, end: Point }

// An arrow's path, in which each curve starts where the one before it ends.
type Route = List<Curve>

fn Curve.at(self, t: F64) -> Point { @start.mix(@control, t).mix(@control.mix(@end, t), t) }

fn Curve.samples(self) -> List<Point> { List.filled_by(21, step => @at(F64(step) / 20.0)) }

// Short arrows are clearest, as long as there's room for their heads. Most sticks are near the
// row's middle line, so an arrow should also bow away from that.
fn Curve.clumsiness(self) -> F64 {
  ((@end - @start).length() - 80.0).abs() - @at(0.5).y.abs() / 4.0
}

// Grows as two arrows run closer together, and for longer.
fn crowding(a: Curve, b: Curve) -> F64 {
  var total = 0.0
  others = b.samples()
  for point in a.samples() {
    for other in others { total += max(0.0, 35.0 - (point - other).length()) }
  }

  total
}

// Chooses the clearest arrows for one move or two.
fn routes(moves: [Move], columns: Size) -> List<Route> {
  if turns_a_cross(moves) { return moves.map(move => loop_around(move, columns)) }

  firsts = candidates(moves[0], columns)
  if moves.size == 1 {
    return [[firsts.min_by(curve => curve.clumsiness()) else panic("no route")]]
  }

  seconds = candidates(moves[1], columns)
  pairs = firsts.flat_map(a => seconds.map(b => (a, b)))
  (first, second) = pairs.min_by(((a, b)) => a.clumsiness() + b.clumsiness() + crowding(a, b))
    else panic("no route")
  [[first], [second]]
}

// Whether the moves turn a + into a ×, or the reverse.
fn turns_a_cross(moves: [Move]) -> Bool {
  places = moves.flat_map(move => [move.source, move.target])
  [Slot.bar, Slot.upright, Slot.rising, Slot.falling].all(slot => {
    places.has(Place { column: places[0].column, slot })
  })
}

// Both crosses lie on one spot, which leaves no room there for arrows. So the upright and the
// falling diagonal are joined by a loop above the sign, and the other two by a loop below it.
fn loop_around(move: Move, columns: Size) -> Route {
  (start, outward) = loop_end(move.source, columns)
  (end, inward) = loop_end(move.target, columns)
  far = outward.mix(inward, 0.5)
  [Curve { start, control: outward, end: far }, Curve { start: far, control: inward, end }]
}

// Returns the tip of the match that a loop touches, and the control point that leads away from it.
fn loop_end(place: Place, columns: Size) -> (Point, Point) {
  (reach, x, y) = match place.slot {
    :upright => (47.0, 25.0, -140.0)
    :falling => (47.0, -90.0, -130.0)
    :bar => (47.0, 100.0, 105.0)
    :rising => (-47.0, -80.0, 125.0)
    else => panic("only a cross's sticks have loops")
  }

  pose = pose_of(place, columns)
  (pose.center + pose.direction() * reach, pose.center + vec2(x, y))
}

// Lists the ways to join a move's two places, bowing to either side.
fn candidates(move: Move, columns: Size) -> List<Curve> {
  var curves = List<Curve>()
  for start in anchors(move.source, columns) {
    for end in anchors(move.target, columns) {
      middle = start.mix(end, 0.5)
      room = 2.0 * (155.0 - middle.y.abs())  // This keeps the arrow on the baize.
      bow = (end - start).perpendicular().normalize_or_zero()
        * min(10.0 + (end - start).length() * 0.4, room)
      curves.push(Curve { start, control: middle + bow, end })
      curves.push(Curve { start, control: middle - bow, end })
    }
  }

  curves
}

// Where an arrow may touch a match. A sign's sticks cross at their middles, so there it has to
// touch one near an end.
fn anchors(place: Place, columns: Size) -> List<Point> {
  pose = pose_of(place, columns)
  if Symbol.eight.slots.has(place.slot) { return [pose.center] }
  along = pose.direction() * 38.0
  [pose.center + along, pose.center - along]
}

fn draw_arrow(route: Route, ink: Str) -> Html {
  curve = route[route.size - 1]
  heading = (curve.end - curve.control).normalize_or_zero()
  neck = curve.end - heading * 26.0
  barb = heading.perpendicular() * 12.0
  bends = route[..route.size - 1] + [Curve { ..curve, end: neck }]
  var shaft = "M {coordinates(route[0].start)}"
  for bend in bends {
    shaft.add(" Q {coordinates(bend.control)} {coordinates(bend.end)}")
  }

  head = "M {coordinates(curve.end)} L {coordinates(neck + barb)} {coordinates(neck - barb)} Z"

  // A dark edge keeps the arrow clear where it crosses a match.
  """
    <g fill="none" stroke-linecap="round" stroke-linejoin="round">
    <path d="{shaft}" stroke="#0b2624" stroke-width="11"/>
    <path class="head" d="{head}" fill="{ink}" stroke="#0b2624" stroke-width="2.5"/>
    <path class="shaft" d="{shaft}" stroke="{ink}" stroke-width="6"/>
    </g>

    """
}
