// The whole picture, from back to front.
import ../rules/evening { Evening }
import ../rules/servant { Servant }
import ./bubbles { Bubbles }
import ./building { BackWalls, Frame, RoomNames, Sky }
import ./figure { Figure, Inkling }
import ./furniture { Furniture }
import ./guests { Guests }
import ./king { Glory, Majesty, Stranger }
import ./plates { Plates }
import ./poses
import ./staging

pub view Scene(evening: Evening) {
  <g>
    <Sky/>
    <BackWalls/>
    if evening.is_revealed { <Glory/> } else { <RoomNames/> }
    <Furniture/>
    <Guests/>
    if not evening.is_revealed { <Stranger evening={evening}/> }
    for i, at in staging.marks(evening) key i {
      servant = evening.staff[i]

      <g class="moving servant" id="servant-{servant.who.name}" style.translate="{at.x}px {at.y}px">
        <Figure who={servant.who} pose={poses.pose_of(servant, evening.is_revealed)}/>
        if has_just_learned(servant, evening) { <Inkling/> }
      </g>
    }
    <Frame/>
    if evening.is_revealed { <Majesty/> }
    <Plates evening={evening}/>
    <Bubbles evening={evening}/>
  </g>
}

fn has_just_learned(servant: Servant, evening: Evening) -> Bool {
  latest = servant.suspicion.leads.last() else return false
  evening.now - latest.at < 18 and not evening.is_over()
}
