// Lays cards out on landscape A4, for printing on both sides and cutting into four.
import markup
import ./card

pub const cards_per_sheet = 4

const width = 2970
const height = 2100

pub type Side = front | back

pub fn pages_for(card_count: Size) -> Size { card_count.ceil_div(cards_per_sheet) }

// Lists the indexes of a deck's cards that go on this page, where the first page is 0.
pub fn cards_on(page: Size, card_count: Size) -> List<Size> {
  first = page * cards_per_sheet
  List.filled_by(min(cards_per_sheet, card_count - first), at => first + at)
}

// A sheet is turned over from left to right, so its back has the columns swapped.
fn corner(index: Size, side: Side) -> (Int, Int) {
  column = match side {
    :front => index % 2
    :back => 1 - index % 2
  }

  (width / 2 + (column - 1) * card.width, index / 2 * card.height)
}

pub fn svg_file(faces: [Html], side: Side) -> Text {
  require faces.size <= cards_per_sheet

  var placed = List<Html>()
  for index, face in faces {
    (x, y) = corner(index, side)
    placed.push("<g class=\"card\" transform=\"translate({x} {y})\">\n{face}\n</g>\n")
  }

  drawing: Html = """
    {placed}<path d="M{width / 2} 0V{height}M0 {height / 2}H{width}" stroke="#9a8f7a" stroke-width="2"
      stroke-dasharray="14 14"/>
    """
  card.svg_file(drawing, width, height)
}

test "each back lands exactly behind its front" {
  index = each(0..cards_per_sheet)
  (x, y) = corner(index, :front)
  expect (x, y) == [(5, 0), (1485, 0), (5, 1050), (1485, 1050)][index]
  expect corner(index, :back) == (width - x - card.width, y)
}
