// Each grudge's demand, and the seal that a reveal earns by meeting it.
import ./cast { Who }
import ./clock { Tick }
import ./evening { Evening }
import ./grudges { Grudge }
import ./inn
import ./servant { Servant }
import ./tableau

pub type Seal = red | gold

// A part of a demand that wasn't met, and by how much or by whom.
pub type Shortfall =
  | missed_by(List<Who>)
  | seen_by(Who)
  | horse_unsold
  | horse_amended(at: Tick)
  | few_witnesses(count: Int, needed: Int)
  | few_caught(count: Int, needed: Int)
  | few_points(count: Int, needed: Int)
  | few_guessers(count: Int, witnesses: Int, needed: Int)
  | few_slights(standing: List<(Who, Int)>, needed: Int)
  | guessed(List<Who>)
  | amended(List<Who>)

pub fn seal_of(evening: Evening) -> Seal? {
  claim result == match evening.grudge {
    some(grudge) if meets_demand(grudge, evening) =>
      some(if tableau.score(evening) >= gold_mark(grudge) { Seal.gold } else { Seal.red })
    else => none
  }

  // There's no seal without a reveal before closing, or for one that nobody saw.
  claim result is none
    or (evening.is_revealed
      and evening.now < evening.closes_at()
      and (any servant in evening.staff { saw_crown(servant, evening) }))

  grudge = try evening.grudge
  if not shortfalls(grudge, evening).is_empty() { return none }
  if tableau.score(evening) >= grudge.gold { :gold } else { :red }
}

// What throwing off the cloak would earn now.
pub fn seal_at_stake(evening: Evening) -> Seal? {
  if evening.grudge is none { return none }
  var revealed = evening
  revealed.throw_off_cloak()
  seal_of(revealed)
}

pub fn shortfalls(grudge: Grudge, evening: Evening) -> List<Shortfall> {
  claim result.is_empty() == meets_demand(grudge, evening)

  parts: List<Shortfall?> = match grudge {
    :horse => [all_see(evening, who => who == :innkeeper), horse_stands(evening)]
    :soup_at_once => [enough_see(evening, 6), all_see(evening, who => who == :cook)]
    :red_handed => [enough_are_caught(evening, 4)]
    :spare_the_boy => [is_spared(evening, :potboy), all_see(evening, who => who != :potboy)]
    :none_the_wiser => [enough_points(evening, 450), none_guessed(evening)]
    :too_late => [enough_witnesses_guessed(evening, 5), none_amended(evening)]
    :full_house => [all_see(evening, _ => true), all_have_slights(evening, 4)]
  }

  // The people whom a demand names are on the staff, and then each demand is taken by itself.
  prove evening.staff[Int(Who.innkeeper)].who == :innkeeper
    and evening.staff[Int(Who.cook)].who == :cook
  prove evening.staff[Int(Who.potboy)].who == :potboy
  prove grudge != :horse or parts.all(part => part is none) == meets_demand(grudge, evening)
  prove grudge != :soup_at_once or parts.all(part => part is none) == meets_demand(grudge, evening)
  prove grudge != :red_handed or parts.all(part => part is none) == meets_demand(grudge, evening)
  prove grudge != :spare_the_boy or parts.all(part => part is none) == meets_demand(grudge, evening)
  prove grudge != :none_the_wiser
    or parts.all(part => part is none) == meets_demand(grudge, evening)
  prove grudge != :too_late or parts.all(part => part is none) == meets_demand(grudge, evening)
  prove grudge != :full_house or parts.all(part => part is none) == meets_demand(grudge, evening)
  parts.filter_map(part => part)
}

// Each of these checks one part of a demand, and returns none if it's met.

fn all_see(evening: Evening, is_wanted: fn(Who) -> Bool) -> Shortfall? {
  claim (result is none)
    == every servant in evening.staff { not is_wanted(servant.who) or saw_crown(servant, evening) }

  absent = names_of(evening, servant => is_wanted(servant.who) and not evening.is_witness(servant))
  if absent.is_empty() { none } else { :missed_by(absent) }
}

fn is_spared(evening: Evening, who: Who) -> Shortfall? {
  if evening.is_witness(evening.staff[Int(who)]) { :seen_by(who) } else { none }
}

fn horse_stands(evening: Evening) -> Shortfall? {
  claim (result is none) == any deed in evening.staff[Int(Who.innkeeper)].conscience.misdeeds {
    deed.slight == :horse and deed.amended_at is none
  }

  misdeeds = evening.staff[Int(Who.innkeeper)].conscience.misdeeds
  sale = misdeeds.first_where(misdeed => misdeed.slight == :horse) else return :horse_unsold
  :horse_amended(try sale.amended_at)
}

fn enough_see(evening: Evening, needed: Int) -> Shortfall? {
  count = evening.staff.count(servant => evening.is_witness(servant))
  if count >= needed { none } else { :few_witnesses(count, needed) }
}

fn enough_are_caught(evening: Evening, needed: Int) -> Shortfall? {
  count = evening.staff.count(servant => evening.caught_at(servant) is not none)
  if count >= needed { none } else { :few_caught(count, needed) }
}

fn enough_points(evening: Evening, needed: Int) -> Shortfall? {
  count = tableau.score(evening)
  if count >= needed { none } else { :few_points(count, needed) }
}

fn enough_witnesses_guessed(evening: Evening, needed: Int) -> Shortfall? {
  witnesses = evening.staff.count(servant => evening.is_witness(servant))
  count = evening.staff.count(servant => evening.is_witness(servant) and servant.has_guessed())
  if count >= needed { none } else { :few_guessers(count, witnesses, needed) }
}

fn all_have_slights(evening: Evening, needed: Int) -> Shortfall? {
  short = evening.staff.filter(servant => slights_standing(servant) < needed)
  if short.is_empty() { return none }
  :few_slights(short.map(servant => (servant.who, slights_standing(servant))), needed)
}

fn none_guessed(evening: Evening) -> Shortfall? {
  guessers = names_of(evening, servant => servant.has_guessed())
  if guessers.is_empty() { none } else { :guessed(guessers) }
}

fn none_amended(evening: Evening) -> Shortfall? {
  sorry = names_of(evening, servant => servant.conscience.misdeeds.any(deed => not deed.stands()))
  if sorry.is_empty() { none } else { :amended(sorry) }
}

fn slights_standing(servant: Servant) -> Int {
  servant.conscience.misdeeds.count(misdeed => misdeed.stands())
}

fn names_of(evening: Evening, is_named: fn(Servant) -> Bool) -> List<Who> {
  evening.staff.filter(is_named).map(servant => servant.who)
}

// The demands in the owner's words. They share none of the checks above, so that a mistake there
// can't get into the claims too.
spec fn meets_demand(grudge: Grudge, evening: Evening) -> Bool {
  staff = evening.staff
  match grudge {
    :horse => any servant in staff {
      servant.who == :innkeeper
        and saw_crown(servant, evening)
        and (any deed in servant.conscience.misdeeds {
          deed.slight == :horse and deed.amended_at is none
        })
    }
    :soup_at_once => staff.count(servant => saw_crown(servant, evening)) >= 6
      and (any servant in staff { servant.who == :cook and saw_crown(servant, evening) })
    :red_handed => staff.count(
      servant => saw_crown(servant, evening)
        and servant.errand is :slight(_)
        and servant.stage is :at_it(_)
    ) >= 4
    :spare_the_boy => every servant in staff {
      saw_crown(servant, evening) == (servant.who != :potboy)
    }
    :none_the_wiser => tableau.score(evening) >= 450
      and (every servant in staff { not servant.errand.is_contrite() })
    :too_late => staff.count(
      servant => saw_crown(servant, evening) and servant.errand.is_contrite()
    ) >= 5
      and (every servant in staff {
        every deed in servant.conscience.misdeeds { deed.amended_at is none }
      })
    :full_house => every servant in staff {
      saw_crown(servant, evening)
        and servant.conscience.misdeeds.count(deed => deed.amended_at is none) >= 4
    }
  }
}

spec fn saw_crown(servant: Servant, evening: Evening) -> Bool {
  evening.is_revealed and inn.room_at(servant.place) is :hall | :gallery
}

spec fn gold_mark(grudge: Grudge) -> Int { [650, 400, 600, 425, 650, 550, 675][Int(grudge)] }
