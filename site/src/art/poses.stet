// How a servant looks, which follows from what they're doing.
import ../rules/cast { Who }
import ../rules/errands
import ../rules/inn { Room }
import ../rules/servant { Servant }
import ./faces { Mood }
import ./layout { Point }
import ./props { Prop }

pub type Stance = standing | walking | jeering | bowing | peering | kneeling | recoiling

pub data Pose { stance: Stance, mood: Mood, prop: Prop, faces_left: Bool }

// They're drawn at `mark`, which in the last picture may be across the King from their place.
pub fn pose_of(servant: Servant, mark: Point, is_witness: Bool) -> Pose {
  prop = prop_of(servant)
  if is_witness {
    return Pose { stance: :recoiling, mood: :aghast, prop, faces_left: mark.x > layout.king.x }
  }

  Pose {
    stance: stance_of(servant),
    mood: mood_of(servant),
    prop,
    faces_left: faces_left(servant, mark),
  }
}

fn stance_of(servant: Servant) -> Stance {
  if servant.stage is :on_the_way { return :walking }
  match servant.errand {
    :chore(chore) => if has_rich_guest(chore.room) { :bowing } else { :standing }
    :slight(_) => :jeering
    :stare(_) => :peering
    :realize => :recoiling
    :fetch_gift => :standing
    :amends(_) => :bowing
    :grovel => :kneeling
  }
}

pub fn mood_of(servant: Servant) -> Mood {
  has_arrived = servant.stage is :at_it(_)
  match servant.errand {
    :chore(chore) => if has_arrived and has_rich_guest(chore.room) { :fawning } else { :smug }
    :slight(_) => if has_arrived { :sneering } else { :smug }
    :stare(_) => :curious
    :realize => :aghast
    :fetch_gift | :amends(_) | :grovel => :sorry
  }
}

fn has_rich_guest(room: Room) -> Bool { room is :parlor | :bedchamber }

fn prop_of(servant: Servant) -> Prop {
  if servant.errand is :amends(_) { return :gift }
  match servant.insult() {
    some(:chamber_pot) => :chamber_pot
    some(:rug) => :rug
    else => tool_of(servant.who)
  }
}

table tool_of(who: Who) -> Prop {
  :innkeeper => :tankard
  :landlady  => :fan
  :cook      => :ladle
  :barmaid   => :tray
  :potboy    => :mop
  :minstrel  => :lute
  :maid      => :duster
}

// They look where they're going, or else at whatever matters most in the room.
fn faces_left(servant: Servant, mark: Point) -> Bool {
  x = layout.point_of(servant.place).x
  goal = errands.place_of(servant.errand, servant.who) else servant.place
  if goal == servant.place { return mark.x > center_of_attention(servant.room()) }
  ahead = layout.point_of(inn.step_toward(servant.place, goal, 1)).x
  if ahead == x { x > layout.king.x } else { ahead < x }
}

table center_of_attention(room: Room) -> Int {
  :kitchen or :loft => 160
  :hall or :gallery => layout.king.x
  :parlor           => layout.duke.x
  :bedchamber       => layout.bishop.x
}
