// The player's sitting at the game: the evening in hand, and whether its clock is running.
import ./clues { Clue }
import ./evening { Evening }
import ./grudges { Occasion }

// The second half of a double click on the way in mustn't end the evening, or waste a ploy.
const seating_time = 4

pub type Sitting {
  pub readonly evening: Evening,
  pub readonly has_begun: Bool = false,
  pub readonly is_paused: Bool = false,
}
  // Nothing happens before the player sits down.
  claim @has_begun or (@evening.now == 0 and not @evening.is_revealed and not @is_paused)
  // An evening is only ever played on, or swapped for a fresh one when none is under way.
  claim every method {
    is_one_move(old @evening, @evening)
      or (not old @is_under_way() and identical(@evening, Evening.of(@evening.occasion())))
  }
  // Until the player asks for another evening, the tableau stays as it is.
  claim every method except [begin, choose] {
    if old @evening.is_over() { identical(self, old self) }
  }
  // The welcome never comes back during an evening, since that would let it be swapped.
  claim every method {
    if old @is_under_way() { @has_begun }
  }
  // Only the clock moves an evening on, and never during a pause.
  claim every method except [begin, choose, tick] { @evening.now == old @evening.now }
  claim every method except [begin, choose] {
    if old @is_paused { @evening.now == old @evening.now }
  }
  // Each move has just one method, so app.stet's claims on who may call it leave no other way in.
  claim every method except [begin, choose] {
    @has_begun == old @has_begun and @evening.occasion() == old @evening.occasion()
  }
  claim every method except [begin, choose, try_ploy] { @evening.slips == old @evening.slips }
  claim every method except [begin, choose, throw_off_cloak] {
    @evening.is_revealed == old @evening.is_revealed
  }
  claim every method except [begin, choose, set_paused, try_ploy] { @is_paused == old @is_paused }

spec fn is_one_move(before: Evening, after: Evening) -> Bool {
  identical(after, before)
    or identical(after, ticked(before))
    or identical(after, revealed(before))
    or (any ploy: Clue { identical(after, with_ploy(before, ploy)) })
}

// A claim can't make a call that edits, so these three return the evening after each kind of move.
fn ticked(take evening: Evening) -> Evening {
  evening.tick()
  evening
}

fn revealed(take evening: Evening) -> Evening {
  evening.throw_off_cloak()
  evening
}

fn with_ploy(take evening: Evening, ploy: Clue) -> Evening {
  evening.try_ploy(ploy)
  evening
}

// Until closing, each allowed move does to a grudge just what it does to its ordinary evening. The
// two begin alike, as `Evening.of` claims, so they stay alike.
pub proof fn plays_as_ordinary(set: Evening, ordinary: Evening, ploy: Clue) {
  require ordinary.grudge is none and are_alike(set, ordinary) and set.now < set.closes_at()
  claim are_alike(ticked(set), ticked(ordinary))
  claim are_alike(revealed(set), revealed(ordinary))
  claim if set.allows(ploy) {
    are_alike(with_ploy(set, ploy), with_ploy(ordinary, ploy))
  } else {
    identical(with_ploy(set, ploy), set)
  }
}

spec fn are_alike(one: Evening, other: Evening) -> Bool {
  (one.number, one.now, one.is_revealed) == (other.number, other.now, other.is_revealed)
    and one.slips == other.slips
    and identical(one.staff, other.staff)
}

pub fn Sitting.new(occasion: Occasion) -> Sitting {
  claim not result.has_begun and identical(result.evening, Evening.of(occasion))

  Sitting { evening: Evening.of(occasion) }
}

pub fn Sitting.is_under_way(self) -> Bool { @has_begun and not @evening.is_over() }

pub fn Sitting.is_seated(self) -> Bool { @is_under_way() and @evening.now >= seating_time }

// Goes to the welcome for another evening, and waits there.
pub fn Sitting.choose(edit self, occasion: Occasion) {
  claim if old @is_under_way() {
    identical(self, old self)
  } else {
    not @has_begun and identical(@evening, Evening.of(occasion))
  }

  if @is_under_way() { return }
  @evening = Evening.of(occasion)
  @has_begun = false
  @is_paused = false
}

pub fn Sitting.begin(edit self, occasion: Occasion) {
  claim if old @is_under_way() {
    identical(self, old self)
  } else {
    @has_begun and not @is_paused and identical(@evening, Evening.of(occasion))
  }

  if @is_under_way() { return }
  @evening = Evening.of(occasion)
  @has_begun = true
  @is_paused = false
}

pub fn Sitting.set_paused(edit self, is_paused: Bool) {
  claim identical(@evening, old @evening)
  claim if @is_under_way() { @is_paused == is_paused }

  if @is_under_way() { @is_paused = is_paused }
}

pub fn Sitting.tick(edit self) {
  claim if old @is_under_way() and not old @is_paused { @evening.now == old @evening.now + 1 }

  if @is_under_way() and not @is_paused { @evening.tick() }
}

// A ploy takes time to work, so it ends a pause.
pub fn Sitting.try_ploy(edit self, ploy: Clue) {
  claim if old @is_seated() and old @evening.can_try(ploy) {
    identical(@evening, with_ploy(old @evening, ploy)) and not @is_paused
  } else {
    identical(self, old self)
  }

  if not @is_seated() or not @evening.can_try(ploy) { return }
  @evening.try_ploy(ploy)
  @is_paused = false
}

pub fn Sitting.throw_off_cloak(edit self) {
  claim @evening.is_revealed == (old @evening.is_revealed or old @is_seated())

  if @is_seated() { @evening.throw_off_cloak() }
}
