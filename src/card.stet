// Draws the faces of a card, which is A6 and landscape. A unit is a tenth of a millimeter.
import markup
import ./picture
import ./puzzle { Puzzle }

pub const width = 1480
pub const height = 1050

// Wraps a drawing as an SVG file that prints at its true size.
pub fn svg_file(drawing: Html, across: Int = width, down: Int = height) -> Text {
  file: Html = """
    <svg xmlns="http://www.w3.org/2000/svg" width="{across / 10}mm" height="{down / 10}mm"
      viewBox="0 0 {across} {down}" font-family="Georgia, 'DejaVu Serif', serif" fill="#3a2d22">
    {picture.definitions}{drawing}
    </svg>

    """
  file.xml()
}

pub fn front(puzzle: Puzzle, number: Int, seed: u64) -> Html {
  effort = puzzle.effort()
  task = if puzzle.moves == 1 { "Move one matchstick" } else { "Move two matchsticks" }
  scale = min(1.5, 1250.0 / picture.row_width(puzzle.printed.size))
  """
    {blank(number, seed)}
    <text x="740" y="176" font-size="88" font-weight="bold" fill="#b3271c" text-anchor="middle">{task}</text>
    <text x="740" y="240" font-size="44" font-style="italic" text-anchor="middle">to make this equation true</text>
    <rect x="90" y="282" width="1300" height="500" rx="22" fill="url(#baize)"/>
    {place_row(picture.draw_row(puzzle.printed), 740, 532, scale)}
    <g font-size="28" text-anchor="middle">
    <text x="740" y="834">Every symbol keeps its place. Digits stay digits, and signs stay signs.</text>
    <text x="740" y="874">The signs are + − × / and =. Work out × and / before + and −.</text>
    </g>
    <text x="740" y="956" font-size="34" text-anchor="middle">{effort.grade().name.upper_ascii()}
    <tspan fill="#b3271c">{"★".repeat(effort.points())}</tspan></text>
    """
}

// What both faces share. The numbers let a host match a stray card to its key.
fn blank(number: Int, seed: u64) -> Html {
  """
    <rect width="{width}" height="{height}" fill="#fbf4e2"/>
    <rect x="52" y="52" width="1376" height="946" rx="30" fill="none" stroke="#b3271c" stroke-width="7"/>
    <rect x="65" y="65" width="1350" height="920" rx="20" fill="none" stroke="#b3271c" stroke-width="2"/>
    <text x="96" y="956" font-size="34" font-weight="bold">Card {number}</text>
    <text x="1384" y="956" font-size="24" text-anchor="end">Deck {seed}</text>
    """
}

fn place_row(row: Html, x: Int, y: Int, scale: F64) -> Html {
  """
    <g class="row" transform="translate({x} {y}) scale({scale.to_fixed(3)})">
    {row}</g>

    """
}
