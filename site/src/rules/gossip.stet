// How a clue reaches somebody: they notice it for themselves, or are told by someone in the room.
import ./clock { Tick }
import ./clues { Clue, Lead, Slip }
import ./inn { Room }
import ./servant { Servant }

// Each servant has a chance to gossip once in this many ticks, and no two at the same tick.
const gossip_period = 56

// A clue has to sink in for this many ticks before it's passed on.
const mulling_time = 20

// The ranges that README.md promises. They're written out again here, so that a mistake in
// `clues.carries_to` can't get into the claims too.
spec fn is_in_range(clue: Clue, room: Room) -> Bool {
  match room {
    :hall => true
    :kitchen => clue == :soup
    :parlor => clue == :coin
    :loft | :gallery | :bedchamber => clue == :anthem
  }
}

// A clue lasts for two and a half seconds.
spec fn can_notice(listener: Servant, slip: Slip, now: Tick) -> Bool {
  0 <= now - slip.at < 25 and is_in_range(slip.clue, inn.room_at(listener.place))
}

pub spec fn has_something_to_notice(listener: Servant, slips: [Slip], now: Tick) -> Bool {
  any slip in slips {
    can_notice(listener, slip, now) and not listener.suspicion.knows(slip.clue)
  }
}

// Whether the listener could really have come by this lead now.
pub spec fn is_founded(
  lead: Lead,
  listener: Servant,
  staff: [Servant],
  slips: [Slip],
  now: Tick,
) -> Bool {
  lead.at == now and match lead.source {
    :noticed => any slip in slips { slip.clue == lead.clue and can_notice(listener, slip, now) }
    :told(who) => any teller in staff {
      teller.who == who
        and inn.room_at(teller.place) == inn.room_at(listener.place)
        and teller.suspicion.knows(lead.clue)
    }
  }
}

// What the listener learns at this tick, if anything.
pub fn news_for(listener: Servant, staff: [Servant], slips: [Slip], now: Tick) -> Lead? {
  claim if result is some(lead) {
    not listener.suspicion.knows(lead.clue) and is_founded(lead, listener, staff, slips, now)
  }

  // Nobody misses a clue that's in range.
  claim if has_something_to_notice(listener, slips, now) {
    result is some(lead) and lead.source == :noticed
  }

  // Only the three ploys can be heard through a wall or a floor.
  claim if result is some(lead) and lead.source == :noticed {
    at = inn.position_of(listener.place)
    lead.clue is :soup | :coin | :anthem
      or (at.height == 0 and inn.west_wall < at.along < inn.east_wall)
  }

  if noticed_by(listener, slips, now) is some(lead) { return lead }
  teller = try staff.first_where(teller => is_turn_to_gossip(teller, now))
  told_by(teller, listener, now)
}

fn noticed_by(listener: Servant, slips: [Slip], now: Tick) -> Lead? {
  slip = try slips.first_where(
    slip => slip.is_on_show(now)
      and clues.carries_to(slip.clue, listener.room())
      and not listener.suspicion.knows(slip.clue)
  )
  Lead { clue: slip.clue, source: :noticed, at: now }
}

fn is_turn_to_gossip(teller: Servant, now: Tick) -> Bool {
  now % gossip_period == Int(teller.who) * 8 and teller.insult() is none
}

// People only gossip about the last thing that they learned.
fn told_by(teller: Servant, listener: Servant, now: Tick) -> Lead? {
  latest = try teller.suspicion.leads.last()
  if now - latest.at < mulling_time or teller.room() != listener.room() { return none }
  if listener.suspicion.knows(latest.clue) { return none }
  Lead { clue: latest.clue, source: :told(teller.who), at: now }
}
