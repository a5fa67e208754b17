// Where the inn's plan falls in the picture.
import ../rules/inn { Place }

pub const width = 1400
pub const height = 550
pub const ground = 520
pub const upper_floor = ground - inn.ladder_length
pub const ceiling = 86

const margin = (width - inn.floor_length) / 2

pub const west_wall = margin + inn.west_wall
pub const east_wall = margin + inn.east_wall

pub data Stretch { left: Int, right: Int }

pub fn Stretch.width(self) -> Int { @right - @left }

// The viewBox that shows this stretch, from `top` down to the foot of the picture.
pub fn Stretch.view_box(self, top: Int = 0) -> Text { "{@left} {top} {@width()} {height - top}" }

// The stage has all of the inn, with room for its eaves.
pub const whole_inn = Stretch { left: -16, right: width + 16 }

// The last picture shows this much of the inn's width, and a phone at least this much.
pub const close_up = Stretch { left: west_wall - 24, right: east_wall + 24 }

pub data Point { x: Int, y: Int }

pub fn Point.is_upstairs(self) -> Bool { @y < (ground + upper_floor) / 2 }

pub fn Point.is_in_hall(self) -> Bool { west_wall < @x < east_wall and not @is_upstairs() }

pub const king = Point { x: 700, y: ground }
pub const duke = Point { x: 1158, y: ground }
pub const duchess = Point { x: 1222, y: ground }
pub const bishop = Point { x: 1190, y: upper_floor }

// The point under the feet of somebody at this place.
pub fn point_of(place: Place) -> Point {
  position = inn.position_of(place)
  Point { x: margin + position.along, y: ground - position.height }
}
