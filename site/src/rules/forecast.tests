import ./cast { Who }
import ./clock { Tick }
import ./evening { EveningNumber }
import ./helpers { run_to }
import ./onlooker

fn names_in(ploy: Clue, evening: Evening) -> (List<Who>, List<Who>)? {
  forecast = try forecast_of(ploy, evening)
  (forecast.hearers.map(hearer => hearer.who), forecast.guessers.map(guesser => guesser.who))
}

fn evening_at(number: EveningNumber, tick: Tick) -> Evening {
  var evening = Evening(number)
  run_to(edit evening, tick)
  evening
}

test "a forecast names just the people whom the ploy then reaches" (
  number: EveningNumber,
  start: Tick,
  earlier: Clue,
) {
  var evening = evening_at(number, start)
  evening.try_ploy(earlier)
  for _ in 0..60 {
    for ploy in Clue.all.filter(clue => evening.can_try(clue)) {
      expect names_in(ploy, evening) == onlooker.effect_of(ploy, evening)
    }

    evening.tick()
  }
}

test "those who have guessed already aren't counted" {
  expect names_in(:coin, evening_at(3, 920))
    == some(([:innkeeper, :cook, :potboy, :minstrel, :maid], [:innkeeper, :cook, :minstrel]))
}

fn would_hear(who: Who, ploy: Clue, evening: Evening) -> Bool {
  (hearers, _) = names_in(ploy, evening) else panic("the ploy can be tried")
  hearers.has(who)
}

// On evening 1, Orlando is out of earshot at 9:43, and is told of the soup at tick 680.
test "being told counts, until the ploy fades" {
  expect would_hear(:minstrel, :soup, evening_at(1, 656))
  expect not would_hear(:minstrel, :soup, evening_at(1, 655))
}

test "a forecast reaches midnight, and there's none after it" {
  expect would_hear(:potboy, :soup, evening_at(3, 1199))
  expect forecast_of(:soup, evening_at(3, 1200)) is none
}

test "in a grudge a forecast stops at closing, and a barred ploy has none" {
  var evening = Evening.of(:grudge(:soup_at_once))
  run_to(edit evening, 350)
  expect played_out(evening, :soup).now == 360
  expect forecast_of(:coin, evening) is none and forecast_of(:anthem, evening) is none
  run_to(edit evening, 360)
  expect forecast_of(:soup, evening) is none
}
