test "a walk round the ring passes through each room in turn" {
  var rooms: List<Room> = [:kitchen]
  for place in 0..ring_length {
    if rooms.last() != room_at(place) { rooms.push(room_at(place)) }
  }

  expect rooms == [:kitchen, :hall, :parlor, :bedchamber, :gallery, :loft, :kitchen]
}

test "the King can be seen from the hall and the gallery, but not from a doorway" {
  expect has_view_of_king(downstairs(321)) and has_view_of_king(upstairs(959))
  expect not has_view_of_king(downstairs(320)) and not has_view_of_king(upstairs(960))
}

test "neighboring places are next to each other in the picture" (place: Place) {
  here = position_of(place)
  next = position_of((place + 1) % ring_length)
  expect (here.along - next.along).abs() + (here.height - next.height).abs() == 1
}

test "the way from the kitchen to the loft is up the kitchen ladder" {
  expect step_toward(downstairs(4), upstairs(100), 10) == ring_length - 6
}

test "each room goes by its own name" {
  expect Room.all.map(room => room.title) == Room.all.map(room => room.name)
}

// Many claims rely on this, so each wall and each ladder is tried from both sides.
test room_at {
  downstairs(320)        => :kitchen
  downstairs(321)        => :hall
  downstairs(959)        => :hall
  downstairs(960)        => :parlor
  downstairs(1280) + 120 => :parlor
  downstairs(1280) + 121 => :bedchamber
  upstairs(960)          => :bedchamber
  upstairs(959)          => :gallery
  upstairs(321)          => :gallery
  upstairs(320)          => :loft
  upstairs(0) + 119      => :loft
  upstairs(0) + 120      => :kitchen
}
