// One evening at the inn, from seven o'clock until the cloak comes off or the inn closes.
import random
import ./cast { Who }
import ./clock { Tick }
import ./clues { Clue, Lead, Slip }
import ./gossip
import ./grudges { Grudge, Occasion }
import ./servant { Servant }
import ./slights { Slight }

// The same number always gives the same evening, if the King does the same things.
pub type EveningNumber = Int where 1 <= it <= 9999

// The King needs this many ticks to recover his dignity between ploys.
pub const ploy_rest = 30

pub type Evening {
  pub readonly number: EveningNumber,
  // This is none on an ordinary evening.
  pub readonly grudge: Grudge? = none,
  pub readonly now: Tick,
  pub readonly staff: List<Servant>,
  // This has the King's ploys so far, and all the evening's accidents, even those still to come.
  pub readonly slips: List<Slip>,
  pub readonly is_revealed: Bool,
}
  // A grudge is only ever played on its own evening, with its own ploys, and until its own closing.
  claim if @grudge is some(grudge) {
    @number == grudge.evening
      and @now <= grudge.closes_at
      and (every slip in @slips { not slip.clue.is_ploy or grudge.allows(slip.clue) })
  }
  // The cloak only ever comes off before closing.
  claim not @is_revealed or @now < (@grudge?.closes_at else clock.midnight)
  // Everybody is there, and nobody is there twice.
  claim @staff.size == Who.all.size
  claim every i, servant in @staff { Int(servant.who) == i }
  // No rumor comes from nowhere: whatever anybody knows, the King had given away by then.
  claim every servant in @staff {
    every lead in servant.suspicion.leads {
      lead.at <= @now and (any slip in @slips { slip.clue == lead.clue and slip.at <= lead.at })
    }
  }
  // Nobody is named as a teller unless they knew the clue first.
  claim every servant in @staff {
    every lead in servant.suspicion.leads { was_known_to_teller(lead, @staff) }
  }
  // Nothing is dated in the future, and a slight comes before its amends.
  claim every servant in @staff {
    every misdeed in servant.conscience.misdeeds {
      misdeed.at <= @now and (if misdeed.amended_at is some(at) { misdeed.at < at <= @now })
    }
  }
  // Once it's over, nothing changes it. Until then, only the passing of time changes the staff.
  claim every method {
    if old @is_over() { identical(self, old self) }
  }
  claim every method except [tick] { @now == old @now and identical(@staff, old @staff) }
  claim every method except [try_ploy] { @slips == old @slips }
  claim every method except [throw_off_cloak] { @is_revealed == old @is_revealed }
  claim every method { @number == old @number and @grudge == old @grudge }

spec fn was_known_to_teller(lead: Lead, staff: [Servant]) -> Bool {
  :told(who) = lead.source else return true
  Int(who) < staff.size
    and (any own in staff[Int(who)].suspicion.leads { own.clue == lead.clue and own.at < lead.at })
}

pub fn Evening.new(number: EveningNumber) -> Evening {
  claim result.number == number and result.now == 0 and not result.is_revealed
  claim result.grudge is none
  claim every slip in result.slips { not slip.clue.is_ploy }
  claim every servant in result.staff {
    servant.conscience.misdeeds.is_empty() and servant.suspicion.leads.is_empty()
  }

  staff = Who.all.map(who => Servant(who, number))
  Evening { number, now: 0, staff, slips: accidents_of(number), is_revealed: false }
}

pub fn Evening.of(occasion: Occasion) -> Evening {
  claim result.occasion() == occasion
  claim identical(Evening { ..result, grudge: none }, Evening(result.number))

  match occasion {
    :ordinary(number) => Evening(number)
    :grudge(grudge) => Evening { ..Evening(grudge.evening), grudge }
  }
}

pub fn Evening.occasion(self) -> Occasion {
  if @grudge is some(grudge) { :grudge(grudge) } else { :ordinary(@number) }
}

// Each accident happens once, and they're spread through the evening.
fn accidents_of(number: EveningNumber) -> List<Slip> {
  var dice = random.stream(number, Who.all.size)
  var accidents = Clue.all.filter(clue => not clue.is_ploy)
  dice.shuffle(edit accidents)

  var slips = List<Slip>()
  for i, clue in accidents {
    slips.push(Slip { clue, at: 260 + i * 170 + dice.below(110) })
  }

  slips
}

pub fn Evening.closes_at(self) -> Tick {
  // These are the minutes after seven o'clock, at four ticks to a minute.
  claim result == match @grudge {
    some(:soup_at_once) => 90 * 4
    some(:spare_the_boy) => 180 * 4
    else => clock.midnight
  }

  @grudge?.closes_at else clock.midnight
}

pub fn Evening.is_over(self) -> Bool {
  claim result == (@is_revealed or @now >= @closes_at())

  @is_revealed or @now == @closes_at()
}

pub fn Evening.tick(edit self) {
  // Once it's over, the scene is frozen.
  claim if old @is_over() { identical(self, old self) } else { @now == old @now + 1 }
  claim @slips == old @slips and @is_revealed == old @is_revealed

  // Each servant either does just what they'd have done alone in the inn, or learns one new clue
  // that they really did notice or were told, and reacts to nothing but that.
  claim old @is_over()
    or (every i, before in old @staff {
      identical(@staff[i], before.carried_on(@now))
        or (@staff[i].suspicion.leads.last() is some(lead)
          and @staff[i].suspicion.leads == before.suspicion.leads + [lead]
          and not before.suspicion.knows(lead.clue)
          and gossip.is_founded(lead, before, old @staff, @slips, @now)
          and identical(@staff[i], before.having_learned(lead)))
    })

  // Whoever is in range of a clue that's new to them notices one.
  claim old @is_over()
    or (every i, before in old @staff {
      if gossip.has_something_to_notice(before, @slips, @now) {
        @staff[i].suspicion.leads.size == before.suspicion.leads.size + 1
          and @staff[i].suspicion.leads.last()?.source == some(:noticed)
      }
    })

  // Only what they begin at this tick goes on their conscience.
  claim old @is_over()
    or (every i, before in old @staff { servant.is_true_record(before, @staff[i], @now) })

  if @is_over() { return }
  now = @now + 1
  @staff = @staff.map(before => next_state(before, @staff, @slips, now))
  @now = now
}

// Taking in a clue uses up the tick, so nobody begins a slight and is stopped in the same instant.
fn next_state(before: Servant, staff: [Servant], slips: [Slip], now: Tick) -> Servant {
  lead = gossip.news_for(before, staff, slips, now) else return before.carried_on(now)
  before.having_learned(lead)
}

// The clue that the King is giving at this moment. If there are two, it's the newer.
pub fn Evening.clue_on_show(self) -> Clue? {
  slip = try @slips.filter(slip => slip.is_on_show(@now)).max_by(slip => slip.at)
  slip.clue
}

// A witness is somebody who saw the crown, so there are none while the cloak is on.
pub fn Evening.is_witness(self, servant: Servant) -> Bool { @is_revealed and servant.sees_king() }

// The slight that the crown caught them in the middle of.
pub fn Evening.caught_at(self, servant: Servant) -> Slight? {
  if @is_revealed and servant.can_be_caught() { servant.insult() } else { none }
}

pub fn Evening.has_happened(self, slight: Slight) -> Bool {
  @staff.any(servant => servant.conscience.has(slight))
}

pub fn Evening.has_tried(self, ploy: Clue) -> Bool { @slips.any(slip => slip.clue == ploy) }

pub fn Evening.allows(self, ploy: Clue) -> Bool {
  claim result == match @grudge {
    some(:soup_at_once) => ploy == :soup
    some(:red_handed) => ploy == :anthem
    some(:spare_the_boy) => ploy == :coin
    else => true
  }

  @grudge?.allows(ploy) else true
}

pub fn Evening.can_try(self, ploy: Clue) -> Bool {
  // Each ploy works once, after a rest from the others, and an accident can't be staged.
  spec is_fresh = every slip in @slips { slip.clue != ploy }
  spec is_rested = every slip in @slips { not slip.clue.is_ploy or @now - slip.at >= ploy_rest }
  claim result == (ploy.is_ploy and @allows(ploy) and not @is_over() and is_fresh and is_rested)

  is_resting = @slips.any(slip => slip.clue.is_ploy and @now < slip.at + ploy_rest)
  ploy.is_ploy and @allows(ploy) and not @is_over() and not @has_tried(ploy) and not is_resting
}

// A ploy is only a clue. It does nothing to anybody until they notice it.
pub fn Evening.try_ploy(edit self, ploy: Clue) {
  claim identical(self, Evening { ..old self, slips: @slips })
  claim @slips
    == if old @can_try(ploy) { old @slips + [Slip { clue: ploy, at: @now }] } else { old @slips }

  if @can_try(ploy) { @slips.push(Slip { clue: ploy, at: @now }) }
}

// After closing, it's too late.
pub fn Evening.throw_off_cloak(edit self) {
  claim identical(self, Evening {
    ..old self,
    is_revealed: old @is_revealed or @now < @closes_at(),
  })

  if not @is_over() { @is_revealed = true }
}
