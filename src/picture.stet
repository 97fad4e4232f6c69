// Draws rows of matches, and marks those that move, in the units of pose.stet.
import markup
import vectors { vec2 }
import ./arrows { draw_arrow, routes }
import ./pose { Pose, column_x, pose_of, row_width }
import ./repair { Move, Repair }
import ./symbols { Symbol }

// The shapes and gradients that pictures refer to. A file needs them once.
pub const definitions: Html = embed "definitions.html"

// The colors of the first move and the second.
const inks: [Str] = ["#7fe3ff", "#ffa3e0"]

// The largest scale at which a row fits in a box, with room around it for arrows.
pub fn scale_to_fit(columns: Size, across: F64, down: F64) -> F64 {
  min(across / (row_width(columns) + 80.0), down / 350.0)
}

fn draw_match(pose: Pose) -> Html {
  shadow = Pose { ..pose, center: pose.center + vec2(2.0, 3.5) }
  """
    <use href="#shadow" transform="{shadow.transform()}"/>
    <use href="#match" transform="{pose.transform()}"/>

    """
}

pub fn draw_row(row: [Symbol]) -> Html {
  var mats = List<Html>()
  for column, symbol in row {
    if symbol.is_digit() { mats.push(draw_mat(column_x(column, row.size))) }
  }

  "{mats}{repair.places(row).map(place => draw_match(pose_of(place, row.size)))}"
}

// A faint mat marks a digit's place, and so shows which way a 1 can grow.
fn draw_mat(x: F64) -> Html {
  """
    <rect x="{(x - 75.0).to_fixed(1)}" y="-134" width="150" height="268" rx="12" fill="#fff" opacity="0.06"/>

    """
}

// Draws every symbol as one row. It's in ink, so that nobody takes it for matches to move.
pub fn draw_chart() -> Html {
  var strokes = List<Html>()
  for place in repair.places(Symbol.all) {
    pose = pose_of(place, Symbol.all.size)
    strokes.push("<use href=\"#stroke\" transform=\"{pose.transform()}\"/>\n")
  }

  "{strokes}"
}

// Draws the false equation, with an arrow from each match that moves to the gap that it fills.
pub fn draw_moves(printed: [Symbol], moves: [Move]) -> Html {
  var marks = List<Html>(), arrows = List<Html>()
  for index, route in routes(moves, printed.size) {
    marks.push(draw_halo(pose_of(moves[index].source, printed.size), inks[index]))
    marks.push(draw_gap(pose_of(moves[index].target, printed.size), inks[index]))
    arrows.push(draw_arrow(route, inks[index]))
  }

  "{marks}{draw_row(printed)}{arrows}"
}

// Draws the true equation, and marks the matches that were moved.
pub fn draw_answer(fix: Repair) -> Html {
  var halos = List<Html>()
  for index, move in fix.moves {
    halos.push(draw_halo(pose_of(move.target, fix.answer.size), inks[index]))
  }

  "{halos}{draw_row(fix.answer)}"
}

fn draw_halo(pose: Pose, ink: Str) -> Html {
  "<use href=\"#halo\" stroke=\"{ink}\" transform=\"{pose.transform()}\"/>\n"
}

fn draw_gap(pose: Pose, ink: Str) -> Html {
  "<use href=\"#gap\" stroke=\"{ink}\" transform=\"{pose.transform()}\"/>\n"
}
