// The name plate at each servant's feet, with what they're worth. It's gold while they can see the
// King.
import ../rules/evening { Evening }
import ../rules/servant { Servant }
import ../rules/tableau
import ./layout { Point }
import ./staging { Item }

pub view Plates(evening: Evening) {
  marks = staging.marks(evening)
  items = List.filled_by(marks.size, i => Item {
    at: marks[i],
    width: width_of(evening.staff[i]),
    zone: if evening.is_revealed { staging.room_of(marks[i]) } else { staging.floor_of(marks[i]) },
  })

  centers = staging.arrange(items)

  <g>
    for i, servant in evening.staff key servant.who {
      // Once it's over, only a witness is worth anything.
      if evening.is_over() and not evening.is_witness(servant) { continue }
      <Plate servant={servant} at={Point { x: centers[i], y: marks[i].y + 2 }}/>
    }
  </g>
}

fn width_of(servant: Servant) -> Int { servant.who.title.size * 7 + 46 }

view Plate(servant: Servant, at: Point) {
  width = width_of(servant)

  <g
    class="plate moving"
    class.in-view={servant.sees_king()}
    class.mid-insult={servant.can_be_caught()}
    style.translate="{at.x}px {at.y}px"
  >
    <rect x={-width / 2} width={width} height="22" rx="11"/>
    <text y="16">"{servant.who.title} " <tspan>"{tableau.worth_of(servant)}"</tspan></text>
  </g>
}
