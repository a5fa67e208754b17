// The whole picture, from back to front.
import ./building { BackWalls, Frame, Sky }
import ./furniture { Furniture }

pub view Scene() {
  <g>
    <Sky/>
    <BackWalls/>
    <Furniture/>
    <Frame/>
  </g>
}
