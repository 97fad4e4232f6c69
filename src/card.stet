// Draws the faces of a card, which is A6 and landscape. A unit is a tenth of a millimeter.
import markup
import ./picture
import ./puzzle { Puzzle }
import ./repair { Repair }
import ./symbols { Symbol, spell }

pub const width = 1480
pub const height = 1050

// With more symbols than this in half a card's width, a match would be less than 4 mm long.
const most_in_half_width = 9

// A part of a face, which by default is as wide as the frame allows.
data Area { x: Int = 90, y: Int, across: Int = 1300, down: Int }

// Wraps a drawing as an SVG file that prints at its true size. Without the page rule, a browser
// would shrink it to fit upright paper. Html forbids <style> in <svg>, so the wrapper is plain
// text.
pub fn svg_file(drawing: Html, across: Int = width, down: Int = height) -> Text {
  """
    <svg xmlns="http://www.w3.org/2000/svg" width="{across / 10}mm" height="{down / 10}mm"
      viewBox="0 0 {across} {down}" font-family="Georgia, 'DejaVu Serif', serif" fill="#3a2d22">
    <style>@page \{ size: {across / 10}mm {down / 10}mm; margin: 0 }</style>
    {picture.definitions.xml()}{drawing.xml()}
    </svg>

    """
}

// The key is only complete under the search's rules, so a front has to state them all.
pub fn front(puzzle: Puzzle, label: Str, seed: u64) -> Html {
  effort = puzzle.effort()
  task = if puzzle.moves == 1 { "Move one matchstick" } else { "Move two matchsticks" }
  """
    {blank(label, seed)}
    <text x="740" y="176" font-size="88" font-weight="bold" fill="#b3271c" text-anchor="middle">{task}</text>
    <text x="740" y="240" font-size="44" font-style="italic" text-anchor="middle">to make this equation true</text>
    {panel(picture.draw_row(puzzle.printed), puzzle.printed.size, Area { y: 272, down: 440 })}
    <g font-size="28" text-anchor="middle">
    <text x="510" y="780" text-anchor="end">Use only these shapes:</text>
    <g class="chart" transform="translate(896 770) scale(0.3)">
    {picture.draw_chart()}</g>
    <text x="740" y="850">Every symbol keeps its place, and no new one may be added.</text>
    <text x="740" y="888">Digits stay digits, and signs stay signs. Work out × and / before + and −.</text>
    </g>
    <text x="740" y="956" font-size="34" text-anchor="middle">{effort.grade().name.upper_ascii()}
    <tspan fill="#b3271c">{"★".repeat(effort.points())}</tspan></text>
    """
}

// Shows every repair's moves. A lone repair leaves room to show its answer in matches too.
pub fn back(puzzle: Puzzle, label: Str, seed: u64) -> Html {
  count = puzzle.repairs.size
  var parts: List<Html> = [blank(label, seed)]
  is_stacked = count > 2 and puzzle.printed.size > most_in_half_width
  heading = if is_stacked { small_heading } else { large_heading }
  for index, repair in puzzle.repairs {
    area = if is_stacked { stacked_area(index, count) } else { repair_area(index, count) }
    parts.push(show_repair(puzzle.printed, repair, area, heading))
  }

  if puzzle.repairs is [only] {
    parts.push(panel(picture.draw_answer(only), only.answer.size, Area { y: 586, down: 320 }))
  }

  caption = if count == 1 {
    "This is the only answer"
  } else {
    "These are the only {count} answers"
  }

  """
    {parts}
    <text x="740" y="956" font-size="30" font-style="italic" text-anchor="middle">{caption}</text>
    """
}

// Several repairs share two lines, of one or two each.
fn repair_area(index: Size, count: Size) -> Area {
  if count == 1 { return Area { y: 86, down: 490 } }
  upper = count / 2
  (y, at, beside) = if index < upper {
    (86, index, upper)
  } else {
    (498, index - upper, count - upper)
  }

  pitch = 1310 / beside
  Area { x: 90 + at * pitch, y, across: pitch - 10, down: 408 }
}

// The repairs of a longer row get a line each.
fn stacked_area(index: Size, count: Size) -> Area {
  pitch = 824 / count
  Area { y: 86 + index * pitch, down: pitch - 4 }
}

// The size of an answer's type, and the room that it takes.
data Heading { size: Int, down: Int }

const large_heading = Heading { size: 62, down: 76 }
const small_heading = Heading { size: 40, down: 50 }

// Writes the answer above a picture of its moves.
fn show_repair(printed: [Symbol], repair: Repair, area: Area, heading: Heading) -> Html {
  below = Area { ..area, y: area.y + heading.down, down: area.down - heading.down }
  """
    <text x="{area.x + area.across / 2}" y="{area.y + heading.size - 2}" font-size="{heading.size}" font-weight="bold"
      fill="#b3271c" text-anchor="middle">{spell(repair.answer)}</text>
    {panel(picture.draw_moves(printed, repair.moves), printed.size, below)}
    """
}

// What both faces share. The numbers let a host match a stray card to its key.
fn blank(label: Str, seed: u64) -> Html {
  """
    <rect width="{width}" height="{height}" fill="#fbf4e2"/>
    <rect x="52" y="52" width="1376" height="946" rx="30" fill="none" stroke="#b3271c" stroke-width="7"/>
    <rect x="65" y="65" width="1350" height="920" rx="20" fill="none" stroke="#b3271c" stroke-width="2"/>
    <text x="96" y="956" font-size="34" font-weight="bold">{label}</text>
    <text x="1384" y="956" font-size="24" text-anchor="end">Deck {seed}</text>
    """
}

// Lays a row of matches on green baize, as large as will fit.
fn panel(row: Html, columns: Size, area: Area) -> Html {
  scale = picture.scale_to_fit(columns, F64(area.across), F64(area.down))
  center = "{area.x + area.across / 2} {area.y + area.down / 2}"
  """
    <rect x="{area.x}" y="{area.y}" width="{area.across}" height="{area.down}" rx="18" fill="url(#baize)"/>
    <g class="row" transform="translate({center}) scale({scale.to_fixed(3)})">
    {row}</g>

    """
}
