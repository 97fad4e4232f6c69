// Chooses and draws the arrows that show a repair's moves, in the units of pose.stet.
import markup
import ./loops
import ./pose { Point, coordinates, pose_of }
import ./repair { Move, Place }

// A quadratic Bézier curve.
pub data Curve { start: Point, control: Point, end: Point }

// An arrow's path, in which each curve starts where the one before it ends.
pub type Route = List<Curve>

// Returns an arrow's route for each move, of which there are one or two.
pub fn routes(moves: [Move], columns: Size) -> List<Route> {
  if loops.turns_a_cross(moves) { return moves.map(move => loops.loop_around(move, columns)) }
  clearest_curves(moves, columns).map(curve => [curve])
}

fn clearest_curves(moves: [Move], columns: Size) -> List<Curve> {
  firsts = candidates(moves[0], columns)
  if moves.size == 1 {
    return [firsts.min_by(curve => curve.clumsiness()) else panic("no route")]
  }

  seconds = candidates(moves[1], columns)
  pairs = firsts.flat_map(a => seconds.map(b => (a, b)))
  (first, second) = pairs.min_by(((a, b)) => a.clumsiness() + b.clumsiness() + crowding(a, b))
    else panic("no route")
  [first, second]
}

// Lists the ways to join a move's two places, bowing to either side.
fn candidates(move: Move, columns: Size) -> List<Curve> {
  var curves = List<Curve>()
  for start in anchors(move.source, columns) {
    for end in anchors(move.target, columns) {
      middle = start.mix(end, 0.5)
      room = 2.0 * (155.0 - middle.y.abs())  // This keeps the arrow on the baize.
      bow = (end - start).perpendicular().normalize_or_zero()
        * min(10.0 + (end - start).length() * 0.4, room)
      curves.push(Curve { start, control: middle + bow, end })
      curves.push(Curve { start, control: middle - bow, end })
    }
  }

  curves
}

// Where an arrow may touch a match. A sign's sticks cross at their middles, so there it has to
// touch one near an end.
fn anchors(place: Place, columns: Size) -> List<Point> {
  pose = pose_of(place, columns)
  if place.slot.is_in_a_digit() { return [pose.center] }
  along = pose.direction() * 38.0
  [pose.center + along, pose.center - along]
}

fn Curve.at(self, t: F64) -> Point { @start.mix(@control, t).mix(@control.mix(@end, t), t) }

fn Curve.samples(self) -> List<Point> { List.filled_by(21, step => @at(F64(step) / 20.0)) }

// Short arrows are clearest, as long as there's room for their heads. Most sticks are near the
// row's middle line, so an arrow should also bow away from that.
fn Curve.clumsiness(self) -> F64 {
  ((@end - @start).length() - 80.0).abs() - @at(0.5).y.abs() / 4.0
}

// Grows as two arrows run closer together, and for longer.
fn crowding(a: Curve, b: Curve) -> F64 {
  var total = 0.0
  others = b.samples()
  for point in a.samples() {
    for other in others { total += max(0.0, 35.0 - (point - other).length()) }
  }

  total
}

pub fn draw_arrow(route: Route, ink: Str) -> Html {
  curve = route[route.size - 1]
  heading = (curve.end - curve.control).normalize_or_zero()
  neck = curve.end - heading * 26.0
  barb = heading.perpendicular() * 12.0
  bends = route[..route.size - 1] + [Curve { ..curve, end: neck }]
  var shaft = "M {coordinates(route[0].start)}"
  for bend in bends {
    shaft.add(" Q {coordinates(bend.control)} {coordinates(bend.end)}")
  }

  head = "M {coordinates(curve.end)} L {coordinates(neck + barb)} {coordinates(neck - barb)} Z"

  // A dark edge keeps the arrow clear where it crosses a match.
  """
    <g fill="none" stroke-linecap="round" stroke-linejoin="round">
    <path d="{shaft}" stroke="#0b2624" stroke-width="11"/>
    <path class="head" d="{head}" fill="{ink}" stroke="#0b2624" stroke-width="2.5"/>
    <path class="shaft" d="{shaft}" stroke="{ink}" stroke-width="6"/>
    </g>

    """
}
