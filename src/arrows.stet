// Chooses and draws the arrows that show a repair's moves, in the units of pose.stet.
import markup
import vectors { vec2 }
import ./pose { Point, coordinates, pose_of }
import ./repair { Move, Place }
import ./symbols { Slot, Symbol }

// A quadratic Bézier curve.
pub data Curve { start: Point, control: Point, end: Point }

// An arrow's path, in which each curve starts where the one before it ends.
pub type Route = List<Curve>

fn Curve.at(self, t: F64) -> Point { @start.mix(@control, t).mix(@control.mix(@end, t), t) }

fn Curve.samples(self) -> List<Point> { List.filled_by(21, step => @at(F64(step) / 20.0)) }

// Short arrows are clearest, as long as there's room for their heads. Most sticks are near the
// row's middle line, so an arrow should also bow away from that.
fn Curve.clumsiness(self) -> F64 {
  ((@end - @start).length() - 80.0).abs() - @at(0.5).y.abs() / 4.0
}

// Grows as two arrows run closer together, and for longer.
fn crowding(a: Curve, b: Curve) -> F64 {
  var total = 0.0
  others = b.samples()
  for point in a.samples() {
    for other in others { total += max(0.0, 35.0 - (point - other).length()) }
  }

  total
}

// Chooses the clearest arrows for one move or two.
pub fn routes(moves: [Move], columns: Size) -> List<Route> {
  if turns_a_cross(moves) { return moves.map(move => loop_around(move, columns)) }

  firsts = candidates(moves[0], columns)
  if moves.size == 1 {
    return [[firsts.min_by(curve => curve.clumsiness()) else panic("no route")]]
  }

  seconds = candidates(moves[1], columns)
  pairs = firsts.flat_map(a => seconds.map(b => (a, b)))
  (first, second) = pairs.min_by(((a, b)) => a.clumsiness() + b.clumsiness() + crowding(a, b))
    else panic("no route")
  [[first], [second]]
}

// Whether the moves turn a + into a ×, or the reverse.
fn turns_a_cross(moves: [Move]) -> Bool {
  places = moves.flat_map(move => [move.source, move.target])
  [Slot.bar, Slot.upright, Slot.rising, Slot.falling].all(slot => {
    places.has(Place { column: places[0].column, slot })
  })
}

// Both crosses lie on one spot, which leaves no room there for arrows. So the upright and the
// falling diagonal are joined by a loop above the sign, and the other two by a loop below it.
fn loop_around(move: Move, columns: Size) -> Route {
  (start, outward) = loop_end(move.source, columns)
  (end, inward) = loop_end(move.target, columns)
  far = outward.mix(inward, 0.5)
  [Curve { start, control: outward, end: far }, Curve { start: far, control: inward, end }]
}

// Returns the tip of the match that a loop touches, and the control point that leads away from it.
fn loop_end(place: Place, columns: Size) -> (Point, Point) {
  (reach, x, y) = match place.slot {
    :upright => (47.0, 25.0, -140.0)
    :falling => (47.0, -90.0, -130.0)
    :bar => (47.0, 100.0, 105.0)
    :rising => (-47.0, -80.0, 125.0)
    else => panic("only a cross's sticks have loops")
  }

  pose = pose_of(place, columns)
  (pose.center + pose.direction() * reach, pose.center + vec2(x, y))
}

// Lists the ways to join a move's two places, bowing to either side.
fn candidates(move: Move, columns: Size) -> List<Curve> {
  var curves = List<Curve>()
  for start in anchors(move.source, columns) {
    for end in anchors(move.target, columns) {
      middle = start.mix(end, 0.5)
      room = 2.0 * (155.0 - middle.y.abs())  // This keeps the arrow on the baize.
      bow = (end - start).perpendicular().normalize_or_zero()
        * min(10.0 + (end - start).length() * 0.4, room)
      curves.push(Curve { start, control: middle + bow, end })
      curves.push(Curve { start, control: middle - bow, end })
    }
  }

  curves
}

// Where an arrow may touch a match. A sign's sticks cross at their middles, so there it has to
// touch one near an end.
fn anchors(place: Place, columns: Size) -> List<Point> {
  pose = pose_of(place, columns)
  if Symbol.eight.slots.has(place.slot) { return [pose.center] }
  along = pose.direction() * 38.0
  [pose.center + along, pose.center - along]
}

pub fn draw_arrow(route: Route, ink: Str) -> Html {
  curve = route[route.size - 1]
  heading = (curve.end - curve.control).normalize_or_zero()
  neck = curve.end - heading * 26.0
  barb = heading.perpendicular() * 12.0
  bends = route[..route.size - 1] + [Curve { ..curve, end: neck }]
  var shaft = "M {coordinates(route[0].start)}"
  for bend in bends {
    shaft.add(" Q {coordinates(bend.control)} {coordinates(bend.end)}")
  }

  head = "M {coordinates(curve.end)} L {coordinates(neck + barb)} {coordinates(neck - barb)} Z"

  // A dark edge keeps the arrow clear where it crosses a match.
  """
    <g fill="none" stroke-linecap="round" stroke-linejoin="round">
    <path d="{shaft}" stroke="#0b2624" stroke-width="11"/>
    <path class="head" d="{head}" fill="{ink}" stroke="#0b2624" stroke-width="2.5"/>
    <path class="shaft" d="{shaft}" stroke="{ink}" stroke-width="6"/>
    </g>

    """
}
