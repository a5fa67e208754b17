// Which parts of an ending really happened, and so may be told as fact. A missed chance is
// captioned from a replay, so each part is looked up in the evening as it was played.
// words/account.stet has the words for either answer.
import ./conscience { Misdeed }
import ./evening { Evening }
import ./tableau { Caption }

pub fn is_real_slight(misdeed: Misdeed, played: Evening) -> Bool {
  claim if result { misdeed.at <= played.now }
  claim result == any servant in played.staff {
    any real in servant.conscience.misdeeds {
      (real.slight, real.at) == (misdeed.slight, misdeed.at)
    }
  }

  record_of(misdeed, played).any(real => real.slight == misdeed.slight and real.at == misdeed.at)
}

pub fn has_real_amends(misdeed: Misdeed, played: Evening) -> Bool {
  claim if result {
    (any servant in played.staff { servant.conscience.misdeeds.has(misdeed) })
      and misdeed.amended_at is some(at)
      and at <= played.now
  }

  not misdeed.stands() and record_of(misdeed, played).has(misdeed)
}

fn record_of(misdeed: Misdeed, played: Evening) -> [Misdeed] {
  played.staff[Int(misdeed.slight.owner)].conscience.misdeeds
}

pub fn has_real_guess(caption: Caption, played: Evening) -> Bool {
  claim if result {
    any servant in played.staff {
      servant.who == caption.who
        and servant.has_guessed()
        and (every lead in caption.guessed_from {
          servant.suspicion.leads.has(lead) and lead.at <= played.now
        })
    }
  }

  servant = played.staff[Int(caption.who)]
  servant.has_guessed() and servant.suspicion.leads[..caption.who.wits] == caption.guessed_from
}

// Up to the very tick at which the evening ended, people really were in the rooms that a replay has
// them in.
pub fn is_real_refuge(shown: Evening, played: Evening) -> Bool { shown.now <= played.now }

// Nobody was caught at a reveal that the player didn't make, even at a slight that they did commit.
pub fn is_real_reveal(shown: Evening, played: Evening) -> Bool {
  played.is_revealed and shown.now == played.now
}

// The player's own ending is all fact.
claim every played: Evening {
  every caption in tableau.captions(played) {
    (caption.guessed_from.is_empty() or has_real_guess(caption, played))
      and is_real_refuge(played, played)
      and (caption.caught_at is none or is_real_reveal(played, played))
      and (every misdeed in caption.misdeeds {
        is_real_slight(misdeed, played) and (misdeed.stands() or has_real_amends(misdeed, played))
      })
  }
}
