// Keeps people and their labels from hiding one another.
import ../rules/evening { Evening }
import ./layout { Point, east_wall, king, west_wall }
import ./lettering { Span }

// Something that's this wide, and belongs with whoever stands at this point.
pub data Item { at: Point, width: Int, may_pass_king: Bool = false }

// A stretch of one floor, in which things make way for each other.
data Zone { is_upstairs: Bool, left: Int, right: Int }

// The tableau shows only the middle of the inn, and nothing may cover the King there.
fn zone_of(item: Item, is_revealed: Bool) -> Zone {
  at = item.at
  (left, right) = if not is_revealed {
    (0, layout.width)
  } else if at.x <= west_wall {
    (0, west_wall)
  } else if at.x >= east_wall {
    (east_wall, layout.width)
  } else if at.is_upstairs() or item.may_pass_king {
    (west_wall, east_wall)
  } else if at.x < king.x {
    (west_wall, king.x - 56)
  } else {
    (king.x + 56, east_wall)
  }

  Zone { is_upstairs: at.is_upstairs(), left, right }
}

// Returns where the center of each item should go.
pub fn arrange(items: [Item], is_revealed: Bool) -> List<Int> {
  var rows = Map<Zone, List<Int>>()
  for i, item in items { rows.get_or_insert(zone_of(item, is_revealed), []).push(i) }

  var centers = List.filled(items.size, 0)
  for zone, row in rows {
    in_order = row.sorted_by(i => items[i].at.x)
    spans = in_order.map(i => Span { center: items[i].at.x, width: items[i].width })
    for n, center in lettering.spread(spans, zone.left, zone.right) {
      centers[in_order[n]] = center
    }
  }

  centers
}

// Where to draw each servant. For the tableau they shuffle apart, so that every face shows.
pub fn marks(evening: Evening) -> List<Point> {
  points = evening.staff.map(servant => layout.point_of(servant.place))
  if not evening.is_revealed { return points }
  centers = arrange(points.map(at => Item { at, width: elbow_room(at, points) }), true)
  List.filled_by(points.size, i => Point { x: centers[i], y: points[i].y })
}

// A crowd squeezes together, since a witness mustn't be pushed through a wall.
fn elbow_room(at: Point, everyone: [Point]) -> Int {
  zone = zone_of(Item { at, width: 0 }, true)
  crowd = everyone.count(other => zone_of(Item { at: other, width: 0 }, true) == zone)
  min(72, (zone.right - zone.left) / crowd - 6)
}
