// How a clue reaches somebody: they notice it for themselves, or are told by someone in the room.
import ./clock { Tick }
import ./clues { Lead, Slip }
import ./servant { Servant }

// Each servant has a chance to gossip once in this many ticks, and no two at the same tick.
const gossip_period = 56

// A clue has to sink in for this many ticks before it's passed on.
const mulling_time = 20

// Whether the listener could really have come by this lead now.
pub spec fn is_founded(
  lead: Lead,
  listener: Servant,
  staff: [Servant],
  slips: [Slip],
  now: Tick,
) -> Bool {
  lead.at == now and match lead.source {
    :noticed => any slip in slips {
      slip.clue == lead.clue
        and slip.is_on_show(now)
        and clues.carries_to(slip.clue, listener.room())
    }
    :told(who) => any teller in staff {
      teller.who == who and teller.room() == listener.room() and teller.suspicion.knows(lead.clue)
    }
  }
}

// What the listener learns at this tick, if anything.
pub fn news_for(listener: Servant, staff: [Servant], slips: [Slip], now: Tick) -> Lead? {
  claim if result is some(lead) {
    not listener.suspicion.knows(lead.clue) and is_founded(lead, listener, staff, slips, now)
  }

  if noticed_by(listener, slips, now) is some(lead) { return lead }
  teller = try staff.first_where(teller => is_turn_to_gossip(teller, now))
  told_by(teller, listener, now)
}

fn noticed_by(listener: Servant, slips: [Slip], now: Tick) -> Lead? {
  slip = try slips.first_where(
    slip => slip.is_on_show(now)
      and clues.carries_to(slip.clue, listener.room())
      and not listener.suspicion.knows(slip.clue)
  )
  Lead { clue: slip.clue, source: :noticed, at: now }
}

fn is_turn_to_gossip(teller: Servant, now: Tick) -> Bool {
  now % gossip_period == Int(teller.who) * 8 and teller.insult() is none
}

// People only gossip about the last thing that they learned.
fn told_by(teller: Servant, listener: Servant, now: Tick) -> Lead? {
  latest = try teller.suspicion.leads.last()
  if now - latest.at < mulling_time or teller.room() != listener.room() { return none }
  if listener.suspicion.knows(latest.clue) { return none }
  Lead { clue: latest.clue, source: :told(teller.who), at: now }
}
