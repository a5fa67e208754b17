// The things that a member of staff can set out to do, where each is done, and for how long.
import ./cast { Who }
import ./chores { Chore }
import ./inn { Along, Place, Room }
import ./slights { Slight }

pub type Errand =
  | chore(Chore)
  | slight(Slight)
  | stare(from: Room)
  | realize
  | fetch_gift
  | amends(Slight)
  | grovel

// Only somebody who has guessed does these.
pub fn Errand.is_contrite(self) -> Bool { self is :realize | :fetch_gift | :amends(_) | :grovel }

// How many ticks an errand takes, once they've got there.
pub table length_of(errand: Errand) -> u8 {
  :chore(_)   => 45
  :slight(_)  => 32
  :stare(_)   => 45
  :realize    => 14
  :fetch_gift => 6
  :amends(_)  => 28
  :grovel     => 60
}

// Returns none for something that's done on the spot.
pub fn place_of(errand: Errand, who: Who) -> Place? {
  claim (result is none) == (proper_room(errand, who) is none)
  claim if result is some(place) { proper_room(errand, who) == inn.room_at(place) }

  match errand {
    :chore(chore) => chore.room.place((chore.along + elbow_room(who)).clamp(0, inn.floor_length))
    :slight(slight) | :amends(slight) => spot_in(slight.room, who)
    :stare(room) => spot_in(room, who)
    :grovel => spot_in(:hall, who)
    :fetch_gift => spot_in(who.haunt, who)
    :realize => none
  }
}

// Amends are made where the slight was done, so a sock comes out of the pot in the kitchen.
pub spec fn proper_room(errand: Errand, who: Who) -> Room? {
  match errand {
    :chore(chore) => chore.room
    :slight(slight) => slight.room
    :stare(room) => room
    :realize => none
    :fetch_gift => who.haunt
    :amends(slight) => slight.room
    :grovel => Room.hall
  }
}

// Everyone has a spot of their own in each room, so that nobody ever has to wait for anybody else.
fn spot_in(room: Room, who: Who) -> Place {
  claim inn.room_at(result) == room

  room.place(match room {
    :kitchen | :loft => 190 + elbow_room(who)
    :hall | :gallery => spot_near_king(who)
    :parlor | :bedchamber => 1020 + elbow_room(who)
  })
}

table spot_near_king(who: Who) -> Along {
  :landlady  => 380
  :minstrel  => 440
  :innkeeper => 500
  :barmaid   => 738
  :cook      => 812
  :potboy    => 880
  :maid      => 560
}

table elbow_room(who: Who) -> Int {
  :innkeeper => 12
  :landlady  => -12
  :cook      => 0
  :barmaid   => -28
  :potboy    => 40
  :minstrel  => -42
  :maid      => 26
}
