// The arrows for a + that becomes a ×, or the reverse. Both crosses lie on one spot, which leaves
// no room there for the usual arrows. So the upright and the falling diagonal are joined by a loop
// above the sign, and the other two by a loop below it.
import vectors { vec2 }
import ./arrows { Curve, Route }
import ./pose { Point, pose_of }
import ./repair { Move, Place }
import ./symbols { Slot }

// A loop touches a match this far from its middle, which is just short of either end.
const reach = 47.0

// Whether the moves turn a + into a ×, or the reverse.
pub fn turns_a_cross(moves: [Move]) -> Bool {
  places = moves.flat_map(move => [move.source, move.target])
  [Slot.bar, Slot.upright, Slot.rising, Slot.falling].all(slot => {
    places.has(Place { column: places[0].column, slot })
  })
}

pub fn loop_around(move: Move, columns: Size) -> Route {
  (start, outward) = loop_end(move.source, columns)
  (end, inward) = loop_end(move.target, columns)
  far = outward.mix(inward, 0.5)
  [Curve { start, control: outward, end: far }, Curve { start: far, control: inward, end }]
}

// How a loop leaves a match. `along` is the distance from the match's middle toward its head, to
// where the loop touches it. `pull` is the curve's control point, measured from that middle too.
data Exit { along: F64, pull: Point }

// Each loop takes the ends that are on its own side, and is pulled outward to clear the other
// sticks. The pulls are chosen so that the two loops keep apart and stay on the baize.
table exit_from(slot: Slot) -> Exit {
  :upright => Exit { along: reach, pull: vec2(25.0, -140.0) }   // the top end
  :falling => Exit { along: reach, pull: vec2(-90.0, -130.0) }  // the upper left end
  :bar     => Exit { along: reach, pull: vec2(100.0, 105.0) }   // the right end
  :rising  => Exit { along: -reach, pull: vec2(-80.0, 125.0) }  // the lower left end
  else     => panic("only a cross's sticks have loops")
}

// Returns the tip of the match that a loop touches, and the control point that leads away from it.
fn loop_end(place: Place, columns: Size) -> (Point, Point) {
  (pose, exit) = (pose_of(place, columns), exit_from(place.slot))
  (pose.center + pose.direction() * exit.along, pose.center + exit.pull)
}
