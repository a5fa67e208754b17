// A chart of what the crown was worth through the evening, with the player's moment marked.
import ../rules/clock { Tick, time_of_day }
import ../rules/evening { Evening }
import ../rules/hindsight { Chance }
import ../rules/tableau
import ./guards

// The evening takes up this width, however long it is, and its highest score this height.
const width = 1200
const height = 130

data Scale { closes_at: Tick, top: Int }

fn Scale.x_of(self, at: Int) -> Int { at * width / @closes_at }

fn Scale.y_of(self, points: Int) -> Int { height - points * height / @top }

pub view Hindsight(played: Evening, on.show: Tick) {
  // This plays the whole evening, so it mustn't be done again when the button wakes up.
  live chances = hindsight.chances(played)

  best = hindsight.best_of(@chances, played.grudge is not none)
  stretches = hindsight.sealed_stretches(@chances)
  closes_at = played.closes_at()
  scale = Scale { closes_at, top: max(@chances.map(chance => chance.points).max() else 0, 1) }

  <figure>
    <figcaption>
      match best {
        some(chance) => "{lesson(played, chance)}"
        none => "With the same ploys, no moment would have earned a seal."
      }
    </figcaption>
    if best is some(chance) and hindsight.was_missed(chance, played) {
      <button disabled={guards.disables_buttons} on.click={on.show(chance.at)}>"Show me"</button>
    }
    <svg
      viewBox="-36 -16 {width + 72} {height + 50}"
      role="img"
      aria-label="What the crown was worth at each moment"
    >
      <polygon
        class="past"
        points={outline(@chances[..min(played.now + 1, @chances.size)], scale)}
      />
      if played.is_revealed {
        <polygon class="future" points={outline(@chances[played.now..], scale)}/>
      }
      for (first, last) in stretches key first {
        (left, right) = (scale.x_of(first), scale.x_of(last))
        <path class="sealed" d="M{left} 0H{right}V{height}H{left}z"/>
      }
      for at in 0..=closes_at by label_spacing(closes_at) {
        <text x={scale.x_of(at)} y={height + 28}>{time_of_day(at)}</text>
      }
      if best is some(chance) {
        <circle class="best" cx={scale.x_of(chance.at)} cy={scale.y_of(chance.points)} r="12"/>
      }
      if played.is_revealed {
        <circle
          class="chosen"
          cx={scale.x_of(played.now)}
          cy={scale.y_of(tableau.score(played))}
          r="8"
        />
      }
    </svg>
    <ul class="key">
      <li class="past">"what the crown was worth"</li>
      if played.is_revealed {
        <li class="future">"had you waited"</li>
        <li class="chosen">"your moment"</li>
      }
      if not stretches.is_empty() { <li class="sealed">"would earn a seal"</li> }
      if best is not none { <li class="best">"the best"</li> }
    </ul>
  </figure>
}

// The labels mark the hours, or the half hours if it takes those to end at closing time.
fn label_spacing(closes_at: Tick) -> Int {
  hour = 60 * clock.ticks_per_minute
  if closes_at % hour == 0 { hour } else { hour / 2 }
}

fn outline(chances: [Chance], scale: Scale) -> Text {
  first = chances.first() else return ""
  last = chances.last() else return ""
  line = chances.map(chance => "{scale.x_of(chance.at)},{scale.y_of(chance.points)}").join(" ")
  "{scale.x_of(first.at)},{height} {line} {scale.x_of(last.at)},{height}"
}

fn lesson(played: Evening, best: Chance) -> Text {
  time = time_of_day(best.at)
  is_same_minute = time == time_of_day(played.now)
  prize = if best.seal is some(seal) {
    "{best.points} points and a {seal.name} seal"
  } else {
    "{best.points} points"
  }

  if not hindsight.was_missed(best, played) {
    "No moment {if best.seal is none { "of this evening" } else { "that earns a seal" }} would have scored more."
  } else if best.at < played.now {
    moment = if is_same_minute { "a moment earlier" } else { "at {time}" }
    "Your best chance was {moment}, for {prize}."
  } else {
    how_long = if is_same_minute { "a moment longer" } else { "until {time}" }
    "Had you waited {how_long}, you'd have scored {prize}."
  }
}
