// One member of staff. A servant's methods are never shown the King or the other staff, so the only
// way for anything outside to change what they do is a clue, through `learn`.
import random
import ./cast { Who }
import ./chores
import ./clock { Tick }
import ./clues { Lead, Suspicion }
import ./conscience { Conscience, Misdeed }
import ./errands { Errand }
import ./inn { Place, Room }
import ./slights { Slight }

// This is the chance of going from a chore to a slight, and not to another chore.
const spite = 0.8

pub type Stage = on_the_way | at_it(ticks_left: Int)

pub type Servant {
  pub readonly who: Who,
  pub readonly place: Place,
  pub readonly errand: Errand,
  pub readonly stage: Stage,
  pub readonly conscience: Conscience,
  pub readonly suspicion: Suspicion,
  // They've learned of a ploy, and haven't yet had a good look at the stranger.
  is_curious: Bool = false,
  dice: random.Rng,
}
  claim @conscience.owner == @who
  // Whoever has guessed is contrite from that moment on, and nobody else ever is.
  claim @errand.is_contrite() == (@suspicion.leads.size >= @who.wits)
  claim @errand.is_contrite() or (every misdeed in @conscience.misdeeds { misdeed.stands() })
  // It takes word of a ploy to make anybody curious.
  claim if @is_curious or @errand is :stare(_) { @suspicion.leads.any(lead => lead.clue.is_ploy) }
  // Nobody does anything in the wrong room, where they might count as a witness.
  claim if @stage is :at_it(_) and errands.proper_room(@errand, @who) is some(room) {
    inn.room_at(@place) == room
  }
  // A slight is on their conscience once they've begun it, in its proper room, and not before.
  claim if @errand is :slight(slight) {
    slight.owner == @who
      and @conscience.has(slight) == (@stage is :at_it(_))
      and (@stage is :on_the_way or inn.room_at(@place) == slight.room)
  }
  // They apologize only for something that they did, and it stands until they begin.
  claim if @errand is :amends(slight) {
    any misdeed in @conscience.misdeeds {
      misdeed.slight == slight and misdeed.stands() == (@stage is :on_the_way)
    }
  }

pub fn Servant.new(who: Who, seed: Int) -> Servant {
  claim result.who == who
  claim result.conscience.misdeeds.is_empty() and result.suspicion.leads.is_empty()

  var dice = random.stream(seed, Int(who))
  errand = Errand.chore(dice.choice(chores.chores_of(who)) else panic("everyone has chores"))
  Servant {
    who,
    place: errands.place_of(errand, who) else panic("every chore has a place"),
    errand,
    stage: :at_it(dice.between(1, 50)),
    conscience: Conscience(who),
    suspicion: Suspicion(),
    dice,
  }
}

pub fn Servant.room(self) -> Room { inn.room_at(@place) }

pub fn Servant.sees_king(self) -> Bool { inn.has_view_of_king(@place) }

pub fn Servant.has_guessed(self) -> Bool { @suspicion.leads.size >= @who.wits }

// The slight that they're in the middle of.
pub fn Servant.insult(self) -> Slight? {
  if @errand is :slight(slight) and @stage is :at_it(_) { slight } else { none }
}

// Whether the crown would catch them mid-insult. Nobody is caught behind the King's back.
pub fn Servant.can_be_caught(self) -> Bool { @sees_king() and @insult() is not none }

// Returns the servant one tick later.
pub fn Servant.carried_on(self, now: Tick) -> Servant {
  claim result.who == @who and result.suspicion == @suspicion
  claim is_true_record(self, result, now)

  // Whatever is written on their conscience is written in the room where that slight belongs.
  claim every misdeed in result.conscience.misdeeds {
    @conscience.misdeeds.has(misdeed) or inn.room_at(result.place) == misdeed.slight.room
  }

  // A guess is the end of their rudeness.
  claim if @has_guessed() { result.conscience.misdeeds.size == @conscience.misdeeds.size }

  var next = self
  match @stage {
    :on_the_way => next.walk(now)
    :at_it(ticks_left) if ticks_left > 1 => next.stage = :at_it(ticks_left - 1)
    :at_it(_) => next.move_on()
  }

  next
}

// The hour changes nobody's behavior. It only dates what's written on their conscience.
claim every servant: Servant {
  every early: Tick {
    every late: Tick {
      (one, other) = (servant.carried_on(early), servant.carried_on(late))
      identical(one, Servant { ..other, conscience: one.conscience })
    }
  }
}

// Over one tick, a conscience gains the slight that's begun, or notes the amends that are begun.
// Nothing else is ever written there.
pub spec fn is_true_record(before: Servant, after: Servant, now: Tick) -> Bool {
  (was, is_now) = (before.conscience.misdeeds, after.conscience.misdeeds)
  has_begun = before.stage is :on_the_way and after.stage is :at_it(_)
  match after.errand {
    :slight(slight) if has_begun => is_now == was + [Misdeed { slight, at: now }]
    :amends(slight) if has_begun => is_now.size == was.size
      and (every i, misdeed in was {
        is_amended = misdeed.slight == slight and misdeed.stands()
        is_now[i] == if is_amended { Misdeed { ..misdeed, amended_at: now } } else { misdeed }
      })
    else => is_now == was
  }
}

fn Servant.walk(edit self, now: Tick) {
  proved require @stage is :on_the_way

  goal = errands.place_of(@errand, @who) else @place
  haste: u8 = if @has_guessed() { 6 } else { 0 }
  @place = inn.step_toward(@place, goal, @who.stride + haste)
  if @place != goal { return }

  @stage = :at_it(errands.length_of(@errand))
  match @errand {
    :slight(slight) => @conscience.commit(slight, now)
    :amends(slight) => @conscience.amend(slight, now)
    else => {}
  }
}

fn Servant.move_on(edit self) {
  next = if @has_guessed() {
    @next_penance()
  } else if @is_curious {
    @next_visit()
  } else {
    @next_in_routine()
  }

  @errand = next
  @stage = :on_the_way
  if next is :stare(_) { @is_curious = false }
}

// They run off for a peace offering before each apology.
fn Servant.next_penance(self) -> Errand {
  worst = @conscience.worst() else return :grovel
  if @errand == :fetch_gift { :amends(worst) } else { :fetch_gift }
}

// They're rude to the stranger if they can think of anything new, and then stay for a good look.
fn Servant.next_visit(edit self) -> Errand {
  viewpoint = inn.nearest_view_of_king(@place)
  if @is_about_a_slight_in(viewpoint) { return :stare(viewpoint) }
  slight = @pick_slight(room: viewpoint) else return :stare(viewpoint)
  :slight(slight)
}

fn Servant.next_in_routine(edit self) -> Errand {
  if @errand is :chore(_) and @dice.chance(spite) {
    if @pick_slight() is some(slight) { return :slight(slight) }
  }

  others = chores.chores_of(@who).filter(chore => @errand != :chore(chore))
  :chore(@dice.choice(others) else panic("everyone has several chores"))
}

fn Servant.pick_slight(edit self, room: Room? = none) -> Slight? {
  claim identical(self, Servant { ..old self, dice: @dice })
  claim if result is some(slight) { @conscience.can_commit(slight) }

  fresh = Slight.all.filter(
    slight => @conscience.can_commit(slight) and (room is none or room == slight.room)
  )
  if fresh.is_empty() { return none }
  fresh[@dice.below(fresh.size)]
}

// Returns the servant as they are once they've taken in a clue.
pub fn Servant.having_learned(self, lead: Lead) -> Servant {
  proved require not @suspicion.knows(lead.clue)

  var next = self
  next.learn(lead)
  next
}

// Word of a ploy makes them drop their work and come to look, unless it's enough to guess by.
pub fn Servant.learn(edit self, lead: Lead) {
  proved require not @suspicion.knows(lead.clue)
  claim @suspicion.leads == old @suspicion.leads + [lead]
  claim @who == old @who and @place == old @place and @conscience == old @conscience

  had_guessed = @has_guessed()
  @suspicion.add(lead)
  if had_guessed { return }
  if @suspicion.leads.size >= @who.wits {
    @errand = :realize
    @stage = :at_it(errands.length_of(:realize))
  } else if lead.clue.is_ploy {
    @come_to_look()
  }
}

fn Servant.come_to_look(edit self) {
  proved require not @has_guessed() and @suspicion.leads.any(lead => lead.clue.is_ploy)

  // Somebody who is already staring starts their stare again.
  if @errand is :stare(_) {
    @stage = :on_the_way
    return
  }

  @is_curious = true
  if @insult() is none and not @is_about_a_slight_in(inn.nearest_view_of_king(@place)) {
    @move_on()
  }
}

fn Servant.is_about_a_slight_in(self, room: Room) -> Bool {
  @errand is :slight(slight) and slight.room == room
}
