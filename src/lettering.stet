// Labels a map's obstacles, runway ends, surfaces and contours, in that order of importance.
import markup
import ./airfield { Airfield, Finding }
import ./envelope { Cell }
import ./geometry { Point, Window, at }
import ./labels { Room }
import ./measures
import ./plan { Plan }
import ./svg
import ./typography { label_size }

// A surface's letter on the maps and in the legend: A to Z, and then AA, AB and so on.
pub fn letter(surface: Size) -> Text {
  last = "{Char(u8(65 + surface % 26))}"
  if surface < 26 { last } else { letter(surface / 26 - 1) + last }
}

// `detail` is the ground that a closer map shows. Whatever is cramped in there is left to that map.
pub fn label(map: Plan, field: Airfield, findings: [Finding], detail: Window?) -> List<Html> {
  var room = Room(map.frame.page()), drawn = List<Html>()
  if detail is some(ground) {
    corners = ground.corners().map(corner => map.frame.to_page(map.frame.ground.nearest(corner)))
    drawn.push(svg.rectangle("detail", Window.around(corners)))
  }

  drawn.append(obstacles(map, findings, edit room))
  if detail is none { drawn.append(runway_ends(map, field, edit room)) }
  for surface, cells in map.lowest.cells.group_by(cell => cell.roof.surface) {
    drawn.append(surface_labels(map, surface, cells, detail, edit room))
  }

  for contour in map.contours {
    words = "{contour.elevation}"
    if detail is some(ground) and contour.path.all(place => ground.padded(0.1).has(place)) {
      continue
    }

    for spot in room.reserve_along(map.on_page(contour.path), label_size(words)) {
      drawn.push(svg.turned(spot.centre, spot.direction, centred("elevation", at(0.0, 0.0), words)))
    }
  }

  drawn
}

fn centred(style: Str, centre: Point, words: Str) -> Html {
  svg.text("{style} centred", centre.plus(at(0.0, 4.0)), words)
}

// Each obstacle is a dot at its place, and a number beside that unless the spot is too crowded.
// Those that are too tall get their numbers first, and their dots are drawn last, and so on top.
fn obstacles(map: Plan, findings: [Finding], edit room: Room) -> List<Html> {
  for finding in findings {
    _ = room.reserve(Window.centred(map.frame.to_page(finding.obstacle.place), at(8.0, 8.0)))
  }

  (too_tall, others) = airfield.split_too_tall(findings)
  var leaders = List<Html>(), numbers = List<Html>(), dots = List<Html>()
  for index in too_tall + others {
    finding = findings[index]
    if not map.frame.ground.has(finding.obstacle.place) { continue }
    spot = map.frame.to_page(finding.obstacle.place)
    style = svg.verdict_style(finding.verdict)
    dots.push(svg.circle("{style} dot", spot, 4.0, "{index + 1}. {finding.obstacle.name}"))
    centre = room.reserve_near(spot, badge_size("{index + 1}").plus(at(2.0, 2.0))) else continue
    leaders.push(svg.path("leader", [spot, centre]))
    numbers.append(badge(style, centre, "{index + 1}"))
  }

  leaders + numbers + dots.reversed()
}

pub fn badge_size(number: Str) -> Point { at(label_size(number).x + 4.0, 18.0) }

pub fn badge(style: Str, centre: Point, number: Str) -> List<Html> {
  [
    svg.rectangle("{style} badge", Window.centred(centre, badge_size(number))),
    centred("number", centre, number),
  ]
}

fn runway_ends(map: Plan, field: Airfield, edit room: Room) -> List<Html> {
  var drawn = List<Html>()
  for runway in field.runways {
    for index, name in runway.end_names {
      end = map.frame.to_page(runway.ends[index].place)
      outward = end.minus(map.frame.to_page(runway.ends[1 - index].place)).unit()
      centre = end.plus(outward.times(16.0))
      if room.reserve(Window.centred(centre, label_size(name))) {
        drawn.push(centred("key", centre, name))
      }
    }
  }

  drawn
}

// A level part has no contours, so its label gives its elevation. Returns none for a slope.
fn labelled_elevation(cell: Cell) -> Int? {
  claim (result is none) == (cell.roof.elevation.gradient.length() > 0.0)

  // It's the greatest whole number that isn't above the part.
  claim if result is some(whole) {
    whole * 1_000_000 <= measures.level(cell.roof.elevation.constant) < (whole + 1) * 1_000_000
  }

  if cell.roof.elevation.is_sloping() { return none }
  measures.level(cell.roof.elevation.constant).floor_div(measures.millionths)
}

fn surface_labels(
  map: Plan,
  surface: Size,
  cells: [Cell],
  detail: Window?,
  edit room: Room,
) -> List<Html> {
  var drawn = List<Html>()
  for elevation, part in cells.group_by(cell => labelled_elevation(cell)) {
    words = letter(surface) + (elevation.map(whole => " · level at {whole}") else "")
    spots = open_spots(map, part)
    if inside(map, spots, words, edit room) is some(label) {
      drawn.push(label)
    } else if elevation is not none {
      // Nothing else gives a level part's elevation, so even the smallest gets a label.
      (spot, _) = spots.first_where(((place, _)) => not is_in_detail(place, detail)) else continue
      drawn.append(beside(map, spot, words, edit room))
    }
  }

  if not drawn.is_empty() { return drawn }
  (spot, _) = open_spots(map, cells)[0]
  if is_in_detail(spot, detail) { return [] }
  beside(map, spot, letter(surface), edit room)
}

fn is_in_detail(place: Point, detail: Window?) -> Bool {
  detail is some(ground) and ground.has(place)
}

fn inside(map: Plan, spots: [(Point, F64)], words: Str, edit room: Room) -> Html? {
  size = label_size(words)
  for (spot, clearance) in spots {
    centre = map.frame.to_page(spot)
    if clearance >= size.x / 3.0 + 2.0 and room.reserve(Window.centred(centre, size)) {
      return centred("key", centre, words)
    }
  }

  none
}

// A label with a line that leads to its place.
fn beside(map: Plan, place: Point, words: Str, edit room: Room) -> List<Html> {
  anchor = map.frame.to_page(place)
  centre = room.reserve_near(anchor, label_size(words)) else return []
  [svg.path("leader", [anchor, centre]), centred("key", centre, words)]
}

// Places in the largest cells, each with its distance in pixels from any border, farthest first.
fn open_spots(map: Plan, cells: [Cell]) -> List<(Point, F64)> {
  largest = cells.sorted_by(cell => -geometry.area(cell.outline))
  var spots = List<(Point, F64)>()
  for cell in largest.first_items(20) {
    middle = geometry.middle(cell.outline)
    for spot in [middle] + cell.outline.first_items(4).map(corner => middle.toward(corner, 0.4)) {
      var clearance = F64.infinity()
      for border in map.lowest.borders { clearance = min(clearance, border.line.distance(spot)) }
      spots.push((spot, clearance * map.frame.scale))
    }
  }

  spots.sorted_by(spot => -spot.1)
}
