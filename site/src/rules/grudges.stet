// The seven set evenings, and the terms on which each is played. Their demands are in seals.stet.
import ./clock { Tick }
import ./clues { Clue }
import ./evening { EveningNumber }

pub table Grudge | title: Str | evening: EveningNumber | only_ploy: Clue? | closes_at: Tick
    | gold: Int {
  horse          | "The horse"          | 4   | none        | clock.midnight | 650
  soup_at_once   | "Soup, at once"      | 164 | Clue.soup   | 360            | 400
  red_handed     | "Red-handed"         | 136 | Clue.anthem | clock.midnight | 600
  spare_the_boy  | "Spare the boy"      | 144 | Clue.coin   | 720            | 425
  none_the_wiser | "None the wiser"     | 28  | none        | clock.midnight | 650
  too_late       | "Too late for sorry" | 33  | none        | clock.midnight | 550
  full_house     | "Full house"         | 199 | none        | clock.midnight | 675
}

pub fn Grudge.number(self) -> Int { Int(self) + 1 }

pub fn Grudge.allows(self, ploy: Clue) -> Bool { @only_ploy is none or @only_ploy == ploy }

// What the player can sit down to.
pub type Occasion = ordinary(EveningNumber) | grudge(Grudge)
