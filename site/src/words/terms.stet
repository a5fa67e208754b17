// A grudge in words: what it asks, how to win it, and where a reveal fell short.
import ../rules/cast { Who }
import ../rules/clock { Tick, time_of_day }
import ../rules/evening { Evening }
import ../rules/grudges { Grudge }
import ../rules/hints
import ../rules/seals { Shortfall }

pub table demand(grudge: Grudge) -> Str {
  :horse          => "Mr. Grubb sees the crown, having sold the horse and not made amends for it."
  :soup_at_once   => "At least six see the crown, including Big Bertha."
  :red_handed     => "At least four are caught mid-insult."
  :spare_the_boy  => "Wat misses the crown, and everyone else sees it."
  :none_the_wiser => "At least 450 points, and nobody anywhere has guessed."
  :too_late       => "At least five witnesses have guessed, and nobody anywhere has made amends."
  :full_house     => "All seven see the crown, each with at least four slights standing."
}

// This gives midnight in figures, since the list of grudges can be open over one that closes early.
pub fn conditions(grudge: Grudge) -> Text {
  ploys = if grudge.only_ploy is some(ploy) { "Only the {ploy.name}" } else { "All ploys" }
  "{ploys}. Closes at {time_of_day(grudge.closes_at)}. Gold at {grudge.gold}."
}

pub fn deadline(closes_at: Tick) -> Text {
  wait = if closes_at == clock.midnight {
    "two minutes"
  } else {
    "{(clock.tick_length * closes_at).ms() / 1000} seconds"
  }

  "You have until {clock.name_of_hour(closes_at)}, {wait} away."
}

// Each minute is named, since "from 9:46 to 9:49" wouldn't say whether 9:49 is too late.
pub fn hint(grudge: Grudge) -> Text {
  :try_ploy(ploy, from, minutes) =
    hints.hint_for(grudge) else return "No ploy is needed. Just watch the cloak's button for gold."
  times = List.filled_by(minutes, i => time_of_day(from + i * clock.ticks_per_minute))
  "Try the {ploy.name}, and no other ploy, while the clock shows {listed(times, "or")}. "
    + "Then watch the cloak's button for gold."
}

pub fn complaint(shortfall: Shortfall, evening: Evening) -> Text {
  match shortfall {
    :missed_by(absent) =>
      "{listed(absent.map(who => whereabouts(who, evening)), "and")} didn't see the crown."
    :seen_by(who) => "{who.title} saw the crown."
    :horse_unsold => "Mr. Grubb hadn't sold the horse yet."
    :horse_amended(at) => "Mr. Grubb made amends for the horse at {time_of_day(at)}."
    :few_witnesses(count, needed) => "{only(count)} saw the crown, and it takes {needed}."
    :few_caught(count, needed) =>
      "{only(count)} {was(count)} caught mid-insult, and it takes {needed}."
    :few_points(count, needed) => "You scored {count}, and it takes {needed}."
    :few_guessers(0, _, needed) => "No witness had guessed, and it takes {needed}."
    :few_guessers(count, witnesses, needed) => "Only {count} of the {witnesses.with_noun("witness", "witnesses")} had guessed, and it takes {needed}."
    :few_slights(standing, needed) => {
      tallies = standing.map(((who, count)) => "{who.title} had {count}")
      "It takes {needed} slights standing each, but {listed(tallies, "and")}."
    }
    :guessed(guessers) => "{names(guessers)} had guessed."
    :amended(sorry) => "{names(sorry)} had made amends."
  }
}

// If the cloak stayed on, it doesn't matter where they were.
fn whereabouts(who: Who, evening: Evening) -> Text {
  if not evening.is_revealed { return who.title }
  "{who.title} (in the {evening.staff[Int(who)].room().title})"
}

fn only(count: Int) -> Text {
  if count == 0 { "Nobody" } else { "Only {count}" }
}

fn was(count: Int) -> Str {
  if count <= 1 { "was" } else { "were" }
}

fn names(people: [Who]) -> Text { listed(people.map(who => copy who.title), "and") }

fn listed(items: [Text], conjunction: Str) -> Text {
  if items.size <= 1 { return items.join("") }
  "{items[..items.size - 1].join(", ")} {conjunction} {items[items.size - 1]}"
}
