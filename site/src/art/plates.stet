// The name plate at each servant's feet, with what they're worth. It's gold while they can see the
// King.
import ../rules/evening { Evening }
import ../rules/servant { Servant }
import ../rules/tableau
import ./layout
import ./lettering { Span }

pub view Plates(evening: Evening) {
  <g>
    for (servant, x) in placed(evening) key servant.who { <Plate servant={servant} x={x}/> }
  </g>
}

fn placed(evening: Evening) -> List<(Servant, Int)> {
  staff = evening.staff.sorted_by(servant => layout.point_of(servant.place).x)
  var plates = List<(Servant, Int)>()
  for is_upstairs in [true, false] {
    row = staff.filter(servant => layout.point_of(servant.place).is_upstairs() == is_upstairs)
    spans = row.map(servant => Span {
      center: layout.point_of(servant.place).x,
      width: width_of(servant),
    })

    for i, x in lettering.spread(spans, 0, layout.width) { plates.push((row[i], x)) }
  }

  // An element that changed its place in the list would lose its transition.
  plates.sorted_by(((servant, _)) => Int(servant.who))
}

fn width_of(servant: Servant) -> Int { servant.who.title.size * 7 + 46 }

view Plate(servant: Servant, x: Int) {
  width = width_of(servant)

  <g
    class="plate moving"
    class.in-view={servant.sees_king()}
    class.mid-insult={servant.sees_king() and servant.insult() is not none}
    style.translate="{x}px {layout.point_of(servant.place).y + 2}px"
  >
    <rect x={-width / 2} width={width} height="22" rx="11"/>
    <text y="16">"{servant.who.title} " <tspan>"{tableau.worth_of(servant)}"</tspan></text>
  </g>
}
