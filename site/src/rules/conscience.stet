// What one person has done to the King, and what they have since put right.
import ./cast { Who }
import ./clock { Tick }
import ./slights { Slight }

pub data Misdeed { slight: Slight, at: Tick, amended_at: Tick? = none }

pub fn Misdeed.stands(self) -> Bool { @amended_at is none }

pub type Conscience { pub readonly owner: Who, pub readonly misdeeds: List<Misdeed> }
  // A slight is only ever on its owner's conscience, and is there just once.
  claim every misdeed in @misdeeds { misdeed.slight.owner == @owner }
  claim every later in 0..@misdeeds.size {
    every earlier in 0..later { @misdeeds[earlier].slight != @misdeeds[later].slight }
  }

pub fn Conscience.new(owner: Who) -> Conscience { Conscience { owner, misdeeds: [] } }

pub fn Conscience.has(self, slight: Slight) -> Bool {
  @misdeeds.any(misdeed => misdeed.slight == slight)
}

pub fn Conscience.can_commit(self, slight: Slight) -> Bool {
  slight.owner == @owner and not @has(slight)
}

pub fn Conscience.commit(edit self, slight: Slight, now: Tick) {
  proved require @can_commit(slight)
  claim @owner == old @owner
  claim @misdeeds == old @misdeeds + [Misdeed { slight, at: now }]

  @misdeeds.push(Misdeed { slight, at: now })
}

// The worst slight that they haven't made amends for.
pub fn Conscience.worst(self) -> Slight? {
  claim match result {
    none => every misdeed in @misdeeds { misdeed.amended_at is not none }
    some(slight) => (any misdeed in @misdeeds { misdeed.slight == slight and misdeed.stands() })
      and (every other in @misdeeds { not other.stands() or other.slight.points <= slight.points })
  }

  worst = try @misdeeds.filter(misdeed => misdeed.stands()).max_by(misdeed => misdeed.slight.points)
  worst.slight
}

pub fn Conscience.amend(edit self, slight: Slight, now: Tick) {
  claim @owner == old @owner and @misdeeds.size == old @misdeeds.size
  claim every i, before in old @misdeeds {
    is_amended = before.slight == slight and before.stands()
    @misdeeds[i] == if is_amended { Misdeed { ..before, amended_at: now } } else { before }
  }

  at = @misdeeds.find_where(misdeed => misdeed.slight == slight) else return
  if @misdeeds[at].stands() { @misdeeds[at].amended_at = now }
}

// The points for the slights that still stand.
pub fn Conscience.guilt(self) -> Int {
  // Going through all the slights that there are shows that none is counted twice.
  claim result == Slight.all.sum(slight => owed_for(slight, @misdeeds))

  proof counts_each_once(@misdeeds)
  @misdeeds.sum(points_of)
}

fn points_of(misdeed: Misdeed) -> Int {
  if misdeed.stands() { misdeed.slight.points } else { 0 }
}

pub spec fn owed_for(slight: Slight, misdeeds: [Misdeed]) -> Int {
  is_owed = any misdeed in misdeeds { misdeed.slight == slight and misdeed.amended_at is none }
  if is_owed { slight.points } else { 0 }
}

proof fn counts_each_once(misdeeds: [Misdeed]) {
  require every later in 0..misdeeds.size {
    every earlier in 0..later { misdeeds[earlier].slight != misdeeds[later].slight }
  }

  claim misdeeds.sum(points_of) == Slight.all.sum(slight => owed_for(slight, misdeeds))

  // Adding the last misdeed changes what's owed for its own slight, and for no other.
  last = misdeeds.last() else return
  rest = misdeeds[..misdeeds.size - 1]
  counts_each_once(rest)
  sum_differs_at(
    Slight.all,
    Int(last.slight),
    slight => owed_for(slight, misdeeds),
    slight => owed_for(slight, rest),
  )
}
