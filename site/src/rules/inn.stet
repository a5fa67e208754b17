// The plan of the inn. Its six rooms make a ring, with a ladder at each end:
//
//     loft     gallery   bedchamber
//     kitchen  hall      parlor
//
// The King sits in the hall, and the gallery looks down on it.

pub table Room | title: Str {
  kitchen      | "kitchen"
  hall         | "hall"
  parlor       | "parlor"
  bedchamber   | "bedchamber"
  gallery      | "gallery"
  loft         | "loft"
}

// A floor runs from one ladder to the other, and has two walls across it.
pub const floor_length = 1280
pub const ladder_length = 240
pub const west_wall = 320
pub const east_wall = 960
pub const ring_length = 2 * (floor_length + ladder_length)

// A place is a distance round the ring from the foot of the kitchen ladder.
pub type Place = Int where 0 <= it < ring_length

// This is a distance along a floor from its west end.
pub type Along = Int where 0 <= it <= floor_length

pub fn downstairs(along: Along) -> Place { along }

pub fn upstairs(along: Along) -> Place { 2 * floor_length + ladder_length - along }

// The place that far along the floor that the room is on.
pub fn Room.place(self, along: Along) -> Place {
  if self is :kitchen | :hall | :parlor { downstairs(along) } else { upstairs(along) }
}

// Where a place is, as seen from the front of the inn.
pub data Position { along: Int, height: Int }

pub fn position_of(place: Place) -> Position {
  if place <= floor_length {
    Position { along: place, height: 0 }
  } else if place < upstairs(floor_length) {
    Position { along: floor_length, height: place - floor_length }
  } else if place <= upstairs(0) {
    Position { along: upstairs(0) - place, height: ladder_length }
  } else {
    Position { along: 0, height: ring_length - place }
  }
}

pub fn room_at(place: Place) -> Room {
  Position { along, height } = position_of(place)
  is_upstairs = height > ladder_length / 2
  if along <= west_wall {
    if is_upstairs { :loft } else { :kitchen }
  } else if along < east_wall {
    if is_upstairs { :gallery } else { :hall }
  } else {
    if is_upstairs { :bedchamber } else { :parlor }
  }
}

pub fn has_view_of_king(place: Place) -> Bool {
  // Nobody sees through a wall, and everybody between the two walls sees him.
  claim result == (west_wall < position_of(place).along < east_wall)

  room_at(place) is :hall | :gallery
}

pub fn nearest_view_of_king(place: Place) -> Room {
  if room_at(place) is :kitchen | :hall | :parlor { :hall } else { :gallery }
}

pub fn distance(from: Place, to: Place) -> Int {
  gap = (to - from).abs()
  min(gap, ring_length - gap)
}

// Takes one stride by the shorter way round, and never overshoots.
pub fn step_toward(from: Place, to: Place, stride: u8) -> Place {
  claim distance(result, to) == max(0, distance(from, to) - stride)
  claim distance(from, result) <= stride

  if distance(from, to) <= stride { return to }
  is_onward = (to - from).floor_mod(ring_length) <= ring_length / 2
  (if is_onward { from + stride } else { from - stride }).floor_mod(ring_length)
}
