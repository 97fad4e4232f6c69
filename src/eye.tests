// Reads pictures back as a player would, from where their sticks lie.
import ./model
import ./repair { Place }
import ./symbols { Row, Slot }

pub fn between(text: Str, open: Str, close: Str) -> Text {
  rest = text.cut_text(open).1 else panic("the picture lacks a part")
  rest.cut_text(close).0
}

pub fn numbers(text: Str) -> List<F64> { text.words().filter_map(word => word.to_float()) }

// Returns all the writing in a picture, in order.
pub fn writing(svg: Str) -> List<Text> {
  shown = svg.split('>').filter(part => not part.ends_with("</style"))
  shown.map(part => "{part.cut('<').0.trim()}").filter(text => not text.is_empty())
}

// Returns each card on a sheet, starting with where it lies.
pub fn cut_into_cards(sheet: Str) -> List<Text> {
  sheet.split_text("class=\"card\"").list()[1..].map(part => "{part}")
}

// Finds where each copy of a shape, such as "match", lies in a row of this many symbols.
pub fn places_of(shape: Str, svg: Str, columns: Size) -> List<Place> {
  svg.lines().filter(line => line.contains("href=\"#{shape}\"")).map(line => {
    center = numbers(between(line, "translate(", ")"))
    across = center[0] / 162.0 + F64(columns) / 2.0
    column = across.floor().to_int(0, columns - 1) else panic("a stick is outside the row")
    angle = numbers(between(line, "rotate(", ")"))[0]
    eighths = (angle / 45.0).round().to_int() else panic("not an angle")
    Place { column, slot: slot_at((across - F64(column) - 0.5) * 162.0, center[1], eighths % 4) }
  })
}

fn slot_at(x: F64, y: F64, eighths: Int) -> Slot {
  match eighths {
    0 if y < -100.0 => :top
    0 if y < -4.0 => :bar
    0 if y < 4.0 => :middle
    0 if y < 100.0 => :lower_bar
    0 => :bottom
    1 => :falling
    2 if x < -40.0 => if y < 0.0 { :upper_left } else { :lower_left }
    2 if x > 40.0 => if y < 0.0 { :upper_right } else { :lower_right }
    2 => :upright
    else => :rising
  }
}

pub fn read_row(svg: Str, columns: Size) -> Row? {
  var sticks = List.filled(columns, List<Slot>())
  for place in places_of("match", svg, columns) { sticks[place.column].push(place.slot) }
  model.read_back(sticks)
}

// Returns the start and the tip of each arrow, as [x, y].
pub fn arrows(svg: Str) -> List<(List<F64>, List<F64>)> {
  parts = svg.split_text("class=\"head\"").list()
  parts[1..].map(part => {
    (numbers(between(part, "class=\"shaft\" d=\"M", "Q")), numbers(between(part, "M", "L")))
  })
}

// Returns points all along each arrow's shaft, as [x, y].
pub fn shafts(svg: Str) -> List<List<List<F64>>> {
  svg.split_text("class=\"shaft\"").list()[1..].map(part => {
    path = numbers(between(part, " d=\"", "\""))
    var points = List<List<F64>>()
    for at in 0..path.size - 2 by 4 {
      for step in 0..=20 {
        t = F64(step) / 20.0
        points.push([curve_at(path[at..], t), curve_at(path[at + 1..], t)])
      }
    }

    points
  })
}

// Works out one coordinate of a quadratic curve, from every second number.
fn curve_at(path: [F64], t: F64) -> F64 {
  (1.0 - t) * (1.0 - t) * path[0] + 2.0 * t * (1.0 - t) * path[2] + t * t * path[4]
}

// Finds the one copy of a shape that lies under a point.
pub fn place_under(point: [F64], shape: Str, svg: Str, columns: Size) -> Place {
  lines = svg.lines().filter(line => line.contains("href=\"#{shape}\"") and covers(line, point))
  [place] = places_of(shape, lines.join("\n"), columns) else panic("an arrow is unclear")
  place
}

// Whether any match or gap lies under a point.
pub fn is_on_a_stick(point: [F64], svg: Str) -> Bool {
  svg.lines()
    .any(line => (line.contains("\"#match") or line.contains("\"#gap")) and covers(line, point))
}

fn covers(line: Str, point: [F64]) -> Bool {
  center = numbers(between(line, "translate(", ")"))
  angle = numbers(between(line, "rotate(", ")"))[0].to_radians()
  (x, y) = (point[0] - center[0], point[1] - center[1])
  along = x * angle.cos() + y * angle.sin()
  aside = y * angle.cos() - x * angle.sin()
  along.abs() <= 50.0 and aside.abs() <= 4.0
}

pub data Bounds { left: F64, top: F64, right: F64, bottom: F64 }

pub fn Bounds.holds(self, inner: Bounds) -> Bool {
  @left <= inner.left and inner.right <= @right and @top <= inner.top and inner.bottom <= @bottom
}

pub fn Bounds.overlaps(self, other: Bounds) -> Bool {
  @left < other.right and other.left < @right and @top < other.bottom and other.top < @bottom
}

// Reads the first attribute with this name.
pub fn attribute(svg: Str, name: Str) -> F64 { numbers(between(svg, " {name}=\"", "\""))[0] }

// A patch of baize, and the room that each match on it takes up, in the card's own units.
pub data Panel { baize: Bounds, matches: List<Bounds> }

pub fn panels(face: Str) -> List<Panel> {
  var found = List<Panel>(), center = List<F64>(), scale = 0.0
  for line in face.lines() {
    if line.contains("url(#baize)") {
      (left, top) = (attribute(line, "x"), attribute(line, "y"))
      (right, bottom) = (left + attribute(line, "width"), top + attribute(line, "height"))
      found.push(Panel { baize: Bounds { left, top, right, bottom }, matches: [] })
    } else if line.contains("class=\"row\"") {
      center = numbers(between(line, "translate(", ")"))
      [only] = numbers(between(line, "scale(", ")")) else panic("a row is stretched")
      scale = only
    } else if line.contains("href=\"#match\"") {
      at = numbers(between(line, "translate(", ")"))
      (x, y, half) = (center[0] + at[0] * scale, center[1] + at[1] * scale, 50.0 * scale)
      room = Bounds { left: x - half, top: y - half, right: x + half, bottom: y + half }
      found[found.size - 1].matches.push(room)
    }
  }

  found
}
