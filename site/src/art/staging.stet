// Keeps people and their labels from hiding one another.
import ../rules/evening { Evening }
import ./layout { Point, close_up, east_wall, king, west_wall }
import ./lettering { Span }

// The King's outstretched arms reach this far to each side.
const royal_reach = 68

// A startled servant reaches this far behind their feet, and this far in front.
const back_reach = 66
const front_reach = 48

// One side of the hall has room for this many faces.
const side_capacity = 4

// A stretch of one floor, in which things make way for each other.
pub data Zone { is_upstairs: Bool, left: Int, right: Int }

// Something that's this wide, and belongs with whoever stands at this point.
pub data Item { at: Point, width: Int, zone: Zone }

pub fn floor_of(at: Point) -> Zone {
  Zone { is_upstairs: at.is_upstairs(), left: 0, right: layout.width }
}

// The hall and the gallery get all of the close-up, and the other rooms get what's outside it.
pub fn room_of(at: Point) -> Zone {
  (left, right) = if at.x <= west_wall {
    (0, close_up.left)
  } else if at.x >= east_wall {
    (close_up.right, layout.width)
  } else {
    (close_up.left + 2, close_up.right - 2)
  }

  Zone { ..floor_of(at), left, right }
}

// This is the room, except that the hall is split in two, to leave the King clear.
pub fn side_of(at: Point) -> Zone {
  if not at.is_in_hall() { return room_of(at) }
  if at.x < king.x {
    Zone { ..room_of(at), right: king.x - royal_reach }
  } else {
    Zone { ..room_of(at), left: king.x + royal_reach }
  }
}

// Returns where the center of each item should go.
pub fn arrange(items: [Item]) -> List<Int> {
  var rows = Map<Zone, List<Int>>()
  for i, item in items { rows.get_or_insert(item.zone, []).push(i) }

  var centers = List.filled(items.size, 0)
  for zone, row in rows {
    in_order = row.sorted_by(i => items[i].at.x)
    spans = in_order.map(i => Span { center: items[i].at.x, width: items[i].width })
    for n, center in lettering.spread(spans, zone.left, zone.right) {
      centers[in_order[n]] = center
    }
  }

  centers
}

// Where to draw each servant. For the last picture they shuffle apart, so that every face shows.
pub fn marks(evening: Evening) -> List<Point> {
  places = evening.staff.map(servant => layout.point_of(servant.place))
  if not evening.is_over() { return places }
  points = shared_out(places)
  centers = arrange(points.map(at => standing_at(at, points, evening.is_revealed)))
  List.filled_by(points.size, i => Point { x: centers[i], y: points[i].y })
}

// If one side of the hall is too full, those nearest the King cross to his other side.
fn shared_out(take points: List<Point>) -> List<Point> {
  in_hall = List
    .filled_by(points.size, i => i)
    .filter(i => points[i].is_in_hall())
    .sorted_by(i => points[i].x)
  for from_west, i in in_hall {
    if from_west >= side_capacity {
      points[i].x = max(points[i].x, king.x)
    } else if in_hall.size - from_west > side_capacity {
      points[i].x = min(points[i].x, king.x - 1)
    }
  }

  points
}

// A crowd squeezes together, and those at its ends keep their whole reach inside the zone.
fn standing_at(at: Point, everyone: [Point], is_revealed: Bool) -> Item {
  zone = side_of(at)
  toward_king = if at.is_in_hall() and is_revealed { front_reach } else { back_reach }
  (west, east) = if at.x < king.x { (back_reach, toward_king) } else { (toward_king, back_reach) }
  (first, last) = (zone.left + west, zone.right - east)
  neighbors = everyone.count(other => side_of(other) == zone) - 1
  half = if neighbors == 0 { 36 } else { min(36, ((last - first) / neighbors - lettering.gap) / 2) }
  Item { at, width: 2 * half, zone: Zone { ..zone, left: first - half, right: last + half } }
}
