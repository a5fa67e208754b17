// The whole picture, from back to front.
import ../rules/evening { Evening }
import ../rules/servant { Servant }
import ./bubbles { Bubbles }
import ./building { BackWalls, Frame, RoomNames, Sky, Walls }
import ./figure { Figure, Inkling }
import ./furniture { Furniture }
import ./guests { Guests }
import ./king { Cloak, Glory, Majesty, Stranger }
import ./layout { Point }
import ./plates { Plates }
import ./poses
import ./staging

// In a close-up, the rooms beside the hall and the gallery may be out of sight.
pub view Scene(evening: Evening, is_close_up: Bool = false) {
  marks = staging.marks(evening)

  // People pass behind the walls, but in the last picture those in view of the King stand before
  // them. They're drawn from the King outward, so that no raised arm hides the face behind it.
  in_front = evening.staff
    .filter(servant => evening.is_over() and servant.sees_king())
    .sorted_by(servant => (marks[Int(servant.who)].x - layout.king.x).abs())
  behind = evening.staff.filter(servant => not (evening.is_over() and servant.sees_king()))

  <g>
    <Sky/>
    <BackWalls/>
    if evening.is_revealed { <Glory/> } else { <RoomNames/> }
    <Furniture/>
    <Guests/>
    if not evening.is_over() { <Stranger evening={evening}/> }
    <People staff={behind} marks={marks} evening={evening}/>
    <Walls/>
    if evening.is_revealed { <Cloak/> }
    <People staff={in_front} marks={marks} evening={evening}/>
    <Frame/>
    <Plates evening={evening}/>
    <Bubbles evening={evening} is_close_up={is_close_up}/>
    if evening.is_revealed {
      <Majesty/>
    } else if evening.is_over() {
      <Stranger evening={evening}/>
    }
  </g>
}

view People(staff: List<Servant>, marks: List<Point>, evening: Evening) {
  for servant in staff key servant.who {
    at = marks[Int(servant.who)]

    <g class="moving servant" id="servant-{servant.who.name}" style.translate="{at.x}px {at.y}px">
      <Figure who={servant.who} pose={poses.pose_of(servant, at, evening.is_witness(servant))}/>
      if has_just_learned(servant, evening) { <Inkling/> }
    </g>
  }
}

fn has_just_learned(servant: Servant, evening: Evening) -> Bool {
  latest = servant.suspicion.leads.last() else return false
  evening.now - latest.at < 18 and not evening.is_over()
}
