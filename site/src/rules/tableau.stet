// The reckoning: who saw the crown, what each of them did, and what it scores.
import ./cast { Who }
import ./clues { Lead }
import ./conscience { Misdeed }
import ./evening { Evening }
import ./inn { Room }
import ./servant { Servant }
import ./slights { Slight }

// This is for each witness who is caught in the middle of an insult.
pub const mid_insult_bonus = 25

pub data Caption {
  who: Who,
  room: Room,
  saw_crown: Bool,
  misdeeds: List<Misdeed>,
  caught_at: Slight?,
  points: Int,
  // These are the clues that they guessed from. It's empty if they never did.
  guessed_from: List<Lead>,
}

// What a servant is worth as a witness.
pub fn worth_of(servant: Servant) -> Int {
  claim result == worth_as_witness(servant)

  servant.conscience.guilt() + (if servant.can_be_caught() { mid_insult_bonus } else { 0 })
}

// What throwing off the cloak would score now.
pub fn stakes(evening: Evening) -> Int {
  claim result
    == evening.staff.sum(servant => if is_in_view(servant) { worth_as_witness(servant) } else { 0 })

  evening.staff.sum(servant => if servant.sees_king() { worth_of(servant) } else { 0 })
}

pub fn captions(evening: Evening) -> List<Caption> {
  claim result.size == evening.staff.size
  claim every i, caption in result {
    servant = evening.staff[i]
    caption.who == servant.who
      and caption.room == inn.room_at(servant.place)
      and caption.saw_crown == (evening.is_revealed and is_in_view(servant))
      and caption.misdeeds == servant.conscience.misdeeds
      and caption.points == owed_by(servant, evening)
      and caption.caught_at == (if caption.saw_crown { slight_in_hand(servant) } else { none })
  }

  // Nobody is blamed for another's slight, or caught at something that their caption doesn't list.
  claim every caption in result {
    (every misdeed in caption.misdeeds { misdeed.slight.owner == caption.who })
      and (if caption.caught_at is some(slight) {
        any misdeed in caption.misdeeds { misdeed.slight == slight and misdeed.stands() }
      })
  }

  // A guess is put down to the first clues that they learned, and only if they did guess.
  claim every i, caption in result {
    leads = evening.staff[i].suspicion.leads
    caption.guessed_from.size == (if leads.size >= caption.who.wits { caption.who.wits } else { 0 })
      and caption.guessed_from == leads[..caption.guessed_from.size]
  }

  // Nobody pays for a crown that they didn't see.
  claim every caption in result { caption.saw_crown or caption.points == 0 }

  evening.staff.map(servant => caption_of(servant, evening))
}

fn caption_of(servant: Servant, evening: Evening) -> Caption {
  saw_crown = evening.is_witness(servant)
  Caption {
    who: servant.who,
    room: servant.room(),
    saw_crown,
    misdeeds: servant.conscience.misdeeds,
    caught_at: evening.caught_at(servant),
    points: if saw_crown { worth_of(servant) } else { 0 },
    guessed_from: if servant.has_guessed() {
      servant.suspicion.leads[..servant.who.wits]
    } else {
      []
    },
  }
}

pub fn score(evening: Evening) -> Int {
  claim result == captions(evening).sum(caption => caption.points)
  claim result == evening.staff.sum(servant => owed_by(servant, evening))
  claim result >= 0

  if evening.is_revealed { stakes(evening) } else { 0 }
}

spec fn owed_by(servant: Servant, evening: Evening) -> Int {
  if evening.is_revealed and is_in_view(servant) { worth_as_witness(servant) } else { 0 }
}

// A witness pays once for each slight of theirs that stands, and once for being caught at one. The
// bonus is README.md's figure, and not the code's.
spec fn worth_as_witness(servant: Servant) -> Int {
  Slight.all.sum(slight => conscience.owed_for(slight, servant.conscience.misdeeds))
    + (if is_in_view(servant) and slight_in_hand(servant) is not none { 25 } else { 0 })
}

spec fn is_in_view(servant: Servant) -> Bool { inn.room_at(servant.place) is :hall | :gallery }

spec fn slight_in_hand(servant: Servant) -> Slight? {
  match (servant.errand, servant.stage) {
    (:slight(slight), :at_it(_)) => slight
    else => none
  }
}
