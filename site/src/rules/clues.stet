// The clues that give the King away, and what one person has made of them.
import ./cast { Who }
import ./clock { Tick }
import ./inn { Room }

// The player chooses when to try a ploy. The King lets the other clues slip by himself.
pub table Clue | is_ploy: Bool {
  soup         | true
  coin         | true
  anthem       | true
  ring         | false
  ermine       | false
  clink        | false
  wave         | false
  portrait     | false
}

claim every clue: Clue { clue.is_ploy == (clue is :soup | :coin | :anthem) }

pub table carries_to(clue: Clue, room: Room) -> Bool {
  _       | :hall                            => true
  :soup   | :kitchen                         => true
  :coin   | :parlor                          => true
  :anthem | :loft or :gallery or :bedchamber => true
  _       | _                                => false
}

// A clue can be noticed for this many ticks.
pub const slip_length = 25

// One occasion on which the King gave a clue.
pub data Slip { clue: Clue, at: Tick }

pub fn Slip.is_on_show(self, now: Tick) -> Bool { @at <= now < @at + slip_length }

pub type Source = noticed | told(by: Who)

// A clue that somebody knows, and how they came by it.
pub data Lead { clue: Clue, source: Source, at: Tick }

pub type Suspicion { pub readonly leads: List<Lead> }
  // Hearing the same clue twice makes nobody any wiser.
  claim every later in 0..@leads.size {
    every earlier in 0..later { @leads[earlier].clue != @leads[later].clue }
  }

pub fn Suspicion.new() -> Suspicion { Suspicion { leads: [] } }

pub fn Suspicion.knows(self, clue: Clue) -> Bool {
  claim result == any lead in @leads { lead.clue == clue }

  @leads.any(lead => lead.clue == clue)
}

pub fn Suspicion.add(edit self, lead: Lead) {
  proved require not @knows(lead.clue)
  claim @leads == old @leads + [lead]

  @leads.push(lead)
}
