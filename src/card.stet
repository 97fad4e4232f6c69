// Draws the faces of a card, which is A6 and landscape. A unit is a tenth of a millimeter.
import markup
import ./picture
import ./puzzle { Puzzle }
import ./repair { Repair }
import ./symbols { Symbol, spell }

pub const width = 1480
pub const height = 1050

// What's left clear at each side, for the frame.
const margin = 90

// A part of a face, which by default is as wide as the frame allows.
data Area { x: Int = margin, y: Int, across: Int = width - 2 * margin, down: Int }

// Wraps a drawing as an SVG file that prints at its true size. Without the page rule, a browser
// would shrink it to fit upright paper. Html forbids <style> in <svg>, so the wrapper is plain
// text.
pub fn svg_file(drawing: Html, across: Int = width, down: Int = height) -> Text {
  """
    <svg xmlns="http://www.w3.org/2000/svg" width="{across / 10}mm" height="{down / 10}mm"
      viewBox="0 0 {across} {down}" font-family="Georgia, 'DejaVu Serif', serif" fill="#3a2d22">
    <style>@page \{ size: {across / 10}mm {down / 10}mm; margin: 0 }</style>
    {picture.definitions.xml()}{drawing.xml()}
    </svg>

    """
}

// The key is only complete under the search's rules, so a front has to state them all.
pub fn front(puzzle: Puzzle, label: Str, seed: u64) -> Html {
  effort = puzzle.effort()
  task = if puzzle.moves == 1 { "Move one matchstick" } else { "Move two matchsticks" }
  """
    {blank(label, seed)}
    <text x="740" y="176" font-size="88" font-weight="bold" fill="#b3271c" text-anchor="middle">{task}</text>
    <text x="740" y="240" font-size="44" font-style="italic" text-anchor="middle">to make this equation true</text>
    {panel(picture.draw_row(puzzle.printed), puzzle.printed.size, Area { y: 272, down: 440 })}
    <g font-size="28" text-anchor="middle">
    <text x="510" y="780" text-anchor="end">Use only these shapes:</text>
    <g class="chart" transform="translate(896 770) scale(0.3)">
    {picture.draw_chart()}</g>
    <text x="740" y="850">Every symbol keeps its place, and no new one may be added.</text>
    <text x="740" y="888">Digits stay digits, and signs stay signs. Work out × and / before + and −.</text>
    </g>
    <text x="740" y="956" font-size="34" text-anchor="middle">{effort.grade().name.upper_ascii()}
    <tspan fill="#b3271c">{"★".repeat(effort.points())}</tspan></text>
    """
}

// Shows every repair's moves. A lone repair leaves room to show its answer in matches too.
pub fn back(puzzle: Puzzle, label: Str, seed: u64) -> Html {
  count = puzzle.repairs.size
  layout = layout_for(count, puzzle.printed.size)
  var parts: List<Html> = [blank(label, seed)]
  for index, repair in puzzle.repairs {
    parts.push(show_repair(puzzle.printed, repair, layout.repairs[index], layout.heading))
  }

  if layout.answer is some(area) {
    only = puzzle.repairs[0]
    parts.push(panel(picture.draw_answer(only), only.answer.size, area))
  }

  caption = if count == 1 {
    "This is the only answer"
  } else {
    "These are the only {count} answers"
  }

  """
    {parts}
    <text x="740" y="956" font-size="30" font-style="italic" text-anchor="middle">{caption}</text>
    """
}

// All that a back has for its repairs, between the top of the frame and the caption.
const back_space = Area { y: 86, down: 820 }

// The gap between two pictures. Above a heading, whose type brings its own space, it's narrower.
const gap = 10
const gap_above_heading = 4

// The height of a lone answer's picture. It needs less than a repair's, with no heading or arrows.
const answer_height = 320

// With more symbols than this in half a card's width, a match would be less than 4 mm long.
const most_in_half_width = 9

// The size of an answer's type, and the room that it takes.
data Heading { size: Int, down: Int }

const large_heading = Heading { size: 62, down: 76 }
const small_heading = Heading { size: 40, down: 50 }

// How a back shares out its space: an area for each repair, and perhaps one for a lone answer.
data Layout { heading: Heading, repairs: List<Area>, answer: Area? = none }

fn layout_for(repair_count: Size, columns: Size) -> Layout {
  if repair_count == 1 {
    (above, below) = back_space.split_off_bottom(answer_height)
    Layout { heading: large_heading, repairs: [above], answer: below }
  } else if repair_count > 2 and columns > most_in_half_width {
    // These rows are too long to go side by side, so each gets a line.
    Layout { heading: small_heading, repairs: back_space.lines(repair_count) }
  } else {
    // Two lines have one or two repairs each, and the lower one takes any odd one.
    lines = back_space.lines(2)
    upper = repair_count / 2
    repairs = lines[0].side_by_side(upper) + lines[1].side_by_side(repair_count - upper)
    Layout { heading: large_heading, repairs }
  }
}

fn Area.split_off_bottom(self, down: Int) -> (Area, Area) {
  (Area { ..self, down: @down - down - gap }, Area { ..self, y: @y + @down - down, down })
}

// Cuts it into equal parts, from top to bottom.
fn Area.lines(self, count: Size) -> List<Area> {
  pitch = (@down + gap_above_heading) / count
  List.filled_by(count, at => Area { ..self, y: @y + at * pitch, down: pitch - gap_above_heading })
}

// Cuts it into equal parts, from left to right.
fn Area.side_by_side(self, count: Size) -> List<Area> {
  pitch = (@across + gap) / count
  List.filled_by(count, at => Area { ..self, x: @x + at * pitch, across: pitch - gap })
}

// Writes the answer above a picture of its moves.
fn show_repair(printed: [Symbol], repair: Repair, area: Area, heading: Heading) -> Html {
  below = Area { ..area, y: area.y + heading.down, down: area.down - heading.down }
  """
    <text x="{area.x + area.across / 2}" y="{area.y + heading.size - 2}" font-size="{heading.size}" font-weight="bold"
      fill="#b3271c" text-anchor="middle">{spell(repair.answer)}</text>
    {panel(picture.draw_moves(printed, repair.moves), printed.size, below)}
    """
}

// What both faces share. The numbers let a host match a stray card to its key.
fn blank(label: Str, seed: u64) -> Html {
  """
    <rect width="{width}" height="{height}" fill="#fbf4e2"/>
    <rect x="52" y="52" width="1376" height="946" rx="30" fill="none" stroke="#b3271c" stroke-width="7"/>
    <rect x="65" y="65" width="1350" height="920" rx="20" fill="none" stroke="#b3271c" stroke-width="2"/>
    <text x="96" y="956" font-size="34" font-weight="bold">{label}</text>
    <text x="1384" y="956" font-size="24" text-anchor="end">Deck {seed}</text>
    """
}

// Lays a row of matches on green baize, as large as will fit.
fn panel(row: Html, columns: Size, area: Area) -> Html {
  scale = picture.scale_to_fit(columns, F64(area.across), F64(area.down))
  center = "{area.x + area.across / 2} {area.y + area.down / 2}"
  """
    <rect x="{area.x}" y="{area.y}" width="{area.across}" height="{area.down}" rx="18" fill="url(#baize)"/>
    <g class="row" transform="translate({center}) scale({scale.to_fixed(3)})">
    {row}</g>

    """
}
