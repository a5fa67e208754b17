// An onlooker writes down what they see each person begin, and never looks at a conscience. Tests
// work out the captions and the score from these notes.
import ./cast { Who }
import ./clues { Clue }
import ./conscience { Misdeed }
import ./evening { Evening }
import ./inn
import ./servant { Servant }

pub data Onlooker { deeds: List<(Who, Misdeed)> = [] }

pub fn Onlooker.watch(edit self, evening: Evening) {
  for servant in evening.staff {
    if servant.stage is :on_the_way { continue }
    match servant.errand {
      :slight(slight) => {
        if @deeds.any(((_, deed)) => deed.slight == slight) { continue }
        @deeds.push((servant.who, Misdeed { slight, at: evening.now }))
      }
      :amends(slight) => for edit seen in @deeds {
        if seen.1.slight == slight and seen.1.amended_at is none { seen.1.amended_at = evening.now }
      }
      else => {}
    }
  }
}

pub fn Onlooker.deeds_of(self, who: Who) -> List<Misdeed> {
  @deeds.filter(((culprit, _)) => culprit == who).map(((_, deed)) => deed)
}

// What they'd pay if they saw the crown.
pub fn Onlooker.worth_of(self, servant: Servant) -> Int {
  standing = @deeds_of(servant.who).filter(deed => deed.amended_at is none)
  standing.sum(deed => deed.slight.points) + (if is_caught(servant) { 25 } else { 0 })
}

pub fn is_in_view(servant: Servant) -> Bool { 320 < inn.position_of(servant.place).along < 960 }

pub fn is_caught(servant: Servant) -> Bool {
  is_in_view(servant) and servant.errand is :slight(_) and servant.stage is :at_it(_)
}

// Tries the ploy, and watches for as long as the King is giving that clue. Returns those who learn
// of it and hadn't guessed before it, and then those of them who are contrite at the end.
pub fn effect_of(ploy: Clue, before: Evening) -> (List<Who>, List<Who>) {
  var evening = copy before, last_seen = before.staff
  evening.try_ploy(ploy)
  slip = evening.slips.last() else panic("the ploy was tried")
  while slip.is_on_show(evening.now) {
    last_seen = evening.staff
    if evening.is_over() { break }
    evening.tick()
  }

  reached = last_seen.filter(
    servant => servant.suspicion.leads.any(lead => lead.clue == ploy)
      and not before.staff[Int(servant.who)].errand.is_contrite()
  )
  contrite = reached.filter(servant => servant.errand.is_contrite())
  (reached.map(servant => servant.who), contrite.map(servant => servant.who))
}
