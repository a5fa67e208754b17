// A chart of what the crown was worth through the evening, with the player's moment marked.
import ../rules/clock { time_of_day }
import ../rules/evening { Evening }
import ../rules/hindsight { Chance }
import ../rules/tableau

// The chart is a unit wide for each tick, and this is how tall the best chance is.
const height = 130

pub view Hindsight(evening: Evening) {
  chances = hindsight.chances(evening)
  best = hindsight.best_of(chances) else return
  top = max(best.points, 1)

  <figure>
    <figcaption>{lesson(evening, best)}</figcaption>
    <svg
      viewBox="-36 -16 1272 {height + 50}"
      role="img"
      aria-label="What the crown was worth at each moment"
    >
      <polygon class="past" points={outline(chances[..min(evening.now + 1, chances.size)], top)}/>
      if evening.is_revealed {
        <polygon class="future" points={outline(chances[evening.now..], top)}/>
      }
      for hour in 0..=clock.midnight by clock.midnight / 5 {
        <text x={hour} y={height + 28}>{time_of_day(hour)}</text>
      }
      <circle class="best" cx={best.at} cy={y_of(best.points, top)} r="12"/>
      if evening.is_revealed {
        <circle class="chosen" cx={evening.now} cy={y_of(tableau.score(evening), top)} r="8"/>
      }
    </svg>
    <ul class="key">
      <li class="past">"what the crown was worth"</li>
      if evening.is_revealed {
        <li class="future">"had you waited"</li>
        <li class="chosen">"your moment"</li>
      }
      <li class="best">"the best"</li>
    </ul>
  </figure>
}

fn y_of(points: Int, top: Int) -> Int { height - points * height / top }

fn outline(chances: [Chance], top: Int) -> Text {
  first = chances.first() else return ""
  last = chances.last() else return ""
  line = chances.map(chance => "{chance.at},{y_of(chance.points, top)}").join(" ")
  "{first.at},{height} {line} {last.at},{height}"
}

fn lesson(evening: Evening, best: Chance) -> Text {
  time = time_of_day(best.at)
  is_same_minute = time == time_of_day(evening.now)
  if evening.is_revealed and tableau.score(evening) == best.points {
    "No moment of this evening would have scored more."
  } else if best.at < evening.now {
    moment = if is_same_minute { "a moment earlier" } else { "at {time}" }
    "Your best chance was {moment}, for {best.points} points."
  } else {
    how_long = if is_same_minute { "a moment longer" } else { "until {time}" }
    "Had you waited {how_long}, you'd have scored {best.points} points."
  }
}
