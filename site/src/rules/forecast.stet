// What a ploy would do, if the King tried it now and did nothing more.
import ./clues { Clue }
import ./evening { Evening }
import ./servant { Servant }

// These are the people as they would be when the ploy fades.
pub data Forecast { hearers: List<Servant>, guessers: List<Servant> }

// Returns none if the ploy can't be tried now.
pub fn forecast_of(ploy: Clue, evening: Evening) -> Forecast? {
  claim (result is none) == not evening.can_try(ploy)

  // Nobody is counted who has guessed already, and nobody is warned of who wouldn't hear it.
  claim if result is some(forecast) {
    (every hearer in forecast.hearers {
      hearer.suspicion.knows(ploy) and not evening.staff[Int(hearer.who)].has_guessed()
    })
      and (every guesser in forecast.guessers {
        guesser.has_guessed() and forecast.hearers.has(guesser)
      })
  }

  if not evening.can_try(ploy) { return none }
  hearers = played_out(evening, ploy).staff.filter(
    later => later.suspicion.knows(ploy) and not evening.staff[Int(later.who)].has_guessed()
  )
  Forecast { hearers, guessers: hearers.filter(hearer => hearer.has_guessed()) }
}

// Plays a copy of the evening by the game's own rules, up to the last tick that the ploy lasts.
fn played_out(take evening: Evening, ploy: Clue) -> Evening {
  proved require evening.can_try(ploy)

  // The ploy's two and a half seconds are the tick of the press and 24 more.
  claim result.now == min(old evening.now + 24, old evening.closes_at())
  claim result.slips == old evening.slips + [clues.Slip { clue: ploy, at: old evening.now }]

  fades_at = evening.now + clues.slip_length
  evening.try_ploy(ploy)
  while evening.now + 1 < fades_at and not evening.is_over() { evening.tick() }
  evening
}
