// Plays whole evenings on the page, and compares all that it then says with an onlooker's notes.
import test_tabs { BrowserTab, css, wait }
import ./playing { Move, Play }
import ./rules/cast { Who }
import ./rules/clock { time_of_day }
import ./rules/clues { Clue }
import ./rules/conscience { Misdeed }
import ./rules/evening { Evening, EveningNumber }
import ./rules/hindsight
import ./rules/onlooker { Onlooker, is_caught, is_in_view }
import ./rules/servant { Servant }
import ./rules/slights { Slight }
import ./ui/controls
import ./words/misdeeds
import ./words/news

const plays: List<Play> = [
  Play { number: 1, ploys: [(4, :soup)], ends_at: 4 },
  Play { number: 2, ends_at: 880 },
  Play { number: 19, ends_at: 760 },
  Play { number: 22, ploys: [(100, :soup), (400, :coin), (700, :anthem)], ends_at: 880 },
  Play { number: 26, ends_at: 880 },
  Play { number: 37, ends_at: 760 },
  Play { number: 9999, ploys: [(500, :coin), (540, :soup), (580, :anthem)], ends_at: 1200 },
]

// Returns the evening as it stands just before Space is pressed.
fn watched(play: Play) -> (Evening, Onlooker) {
  var evening = Evening(play.number), notes = Onlooker {}
  loop {
    for (at, move) in play.ploys {
      if at == evening.now { evening.try_ploy(move.clue) }
    }

    if evening.now == play.ends_at { return (evening, notes) }
    evening.tick()
    notes.watch(evening)
  }
}

fn play_and_read_back(play: Play) {
  tab = play.on_page()
  (evening, notes) = watched(play)
  is_in_time = play.ends_at < 1200
  witnesses = evening.staff.filter(servant => is_in_time and is_in_view(servant))
  total = witnesses.sum(servant => notes.worth_of(servant))
  if is_in_time {
    expect tab.texts(css("#stakes")) == ["{total}"]
    expect tab.texts(css(".ledger .worth"))
      == evening.staff.map(servant => "{notes.worth_of(servant)}")
    controls.expect_true_forecasts(tab, evening)
  }

  tab.press("space")
  expect tab.texts(css("#score")) == ["{total}"]
  read_picture(tab, evening, notes, play.ends_at)

  wait(1s)
  best = hindsight.best_of(hindsight.chances(evening), false) else panic("every moment counts")
  if best.points > total or not is_in_time {
    tab.click("Show me")
    (chance, later_notes) = watched(Play { ..play, ends_at: best.at })
    expect tab.texts(css("#score")) == ["{best.points}"]
    read_picture(tab, chance, later_notes, play.ends_at)
  }

  tab.reload()
  expect tab.texts(css("#best")) == if total > 0 { ["Best: {total}"] } else { [] }
}

// The picture is of the moment `now`. Nothing happened after `ended_at`, and the cloak came off at
// no other moment than that.
data Times { now: Int, ended_at: Int }

fn read_picture(tab: BrowserTab, shown: Evening, notes: Onlooker, ended_at: Int) {
  times = Times { now: shown.now, ended_at }
  witnesses = shown.staff.filter(servant => shown.now < 1200 and is_in_view(servant))
  expect tab.texts(css("#summary")) == [summary(witnesses, times)]
  expect tab.count(css("article")) == 7 and tab.count(css("article.witness")) == witnesses.size
  for servant in shown.staff { read_caption(tab, servant, notes, times) }
}

fn read_caption(tab: BrowserTab, servant: Servant, notes: Onlooker, times: Times) {
  who = servant.who
  card = "#caption-{who.name}"
  is_revealed = times.now < 1200
  is_witness = is_revealed and is_in_view(servant)
  safe = if times.now <= times.ended_at { "safe" } else { "would have been safe" }
  refuge = if is_revealed and not is_witness { ", {safe} in the {servant.room().name}" } else { "" }
  expect tab.texts(css("{card} h3")) == [who.title]
  expect tab.texts(css("{card} small")) == ["the {who.job}{refuge}"]
  expect tab.texts(css("{card} .points"))
    == ["{if is_witness { notes.worth_of(servant) } else { 0 }}"]

  deeds = notes.deeds_of(who)
  var lines = deeds.map(deed => line_for(deed, is_witness, times.ended_at))
  caught = if times.now == times.ended_at { "Caught" } else { "Would have been caught" }
  if is_witness and is_caught(servant) { lines.push("{caught} mid-insult! 25") }
  expect tab.texts(css("{card} li")).map(line => without_participle(line)) == lines
  expect tab.count(css("{card} s")) == deeds.count(deed => deed.amended_at is not none)
  expect tab.texts(css("{card} p")) == remarks(servant, deeds, times.ended_at)
}

fn line_for(deed: Misdeed, is_witness: Bool, ended_at: Int) -> Text {
  charge = misdeeds.charge(deed.slight)
  mood = if deed.at <= ended_at { "" } else { "Would have " }
  start = without_participle("{time_of_day(deed.at)} {mood}{charge}")
  if deed.amended_at is some(at) {
    made = if at <= ended_at { "made" } else { "would have made" }
    return "{start} {made} amends at {time_of_day(at)}"
  }

  if is_witness { "{start} {deed.slight.points}" } else { start }
}

// A slight's verb changes after "Would have". The grammar is misdeeds.tests' job.
fn without_participle(line: Str) -> Text {
  (time, some(charge)) = line.cut_text(" Would have ") else return line
  "{time} Would have … {charge.cut(' ').1 else ""}"
}

fn remarks(servant: Servant, deeds: [Misdeed], ended_at: Int) -> List<Text> {
  var found = List<Text>(), reasons = List<Text>()
  if deeds.is_empty() { found.push("Had done nothing wrong. Yet.") }
  for lead in servant.suspicion.leads {
    credit = if lead.source is :told(teller) { " (told by {teller.title})" } else { "" }
    reasons.push("{news.clue_name(lead.clue)}{credit}")
    if reasons.size == servant.who.wits {
      guessed = if lead.at <= ended_at { "Guessed" } else { "Would have guessed" }
      found.push("{guessed} at {time_of_day(lead.at)}, from {reasons.join(", ")}.")
    }
  }

  found
}

fn summary(witnesses: [Servant], times: Times) -> Text {
  if times.now == 1200 {
    return "Midnight struck with the cloak still on, and nobody ever saw the crown."
  }

  caught = witnesses.count(is_caught)
  ending = match (witnesses.size, caught) {
    (0, _) => ", and not one of the staff was there to see it"
    (seen, 0) => " before {seen} of the 7 staff"
    (seen, _) => " before {seen} of the 7 staff, {caught} of them mid-insult"
  }

  came = if times.now == times.ended_at { "came" } else { "would have come" }
  "At {time_of_day(times.now)} the cloak {came} off{ending}."
}

test "the page tells the truth about each of the chosen evenings" with test_tabs {
  set_time_limit(120s)
  play_and_read_back(each(plays))
}

test "the page tells the truth about any evening" (
  number: EveningNumber,
  move: Move,
  waits: (u8, u8),
) with test_tabs {
  set_time_limit(120s)
  at = 4 + Int(waits.0)
  play_and_read_back(Play { number, ploys: [(at, move)], ends_at: at + waits.1 })
}

// If the staff are retuned and this fails, choose other evenings.
test "the chosen evenings show every slight and clue, and everybody in every part" {
  ends = plays.filter(play => play.ends_at < 1200).map(play => watched(play).0)
  staff = ends.flat_map(evening => evening.staff)
  guessers = staff.filter(servant => servant.has_guessed())
  evidence = guessers.flat_map(servant => servant.suspicion.leads[..servant.who.wits])
  expect Slight.all.all(slight => ends.any(evening => evening.has_happened(slight)))
  expect Clue.all.all(clue => evidence.any(lead => lead.clue == clue))
  for who in Who.all {
    theirs = staff.filter(servant => servant.who == who)
    expect theirs.any(is_caught) and not theirs.all(is_in_view)
    expect theirs.any(servant => servant.conscience.misdeeds.any(deed => not deed.stands()))
    expect evidence.any(lead => lead.source == :told(who))
  }
}
