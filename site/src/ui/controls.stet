// The King's three ploys, and the button that ends it all.
import icons { Icon }
import widgets/shortcuts { KeyCaps }
import ../game
import ../rules/clues { Clue }
import ../rules/evening { Evening }
import ../rules/forecast { Forecast, forecast_of }
import ../rules/seals
import ../rules/tableau
import ./stage { focus_the_inn }

pub table Ploy | clue: Clue | label: Str       | reach: Str | keys: shortcuts.Keys {
  soup         | :soup      | "Order soup"     | "kitchen"  | "1"
  anthem       | :anthem    | "Hum the anthem" | "upstairs" | "2"
  coin         | :coin      | "Drop a coin"    | "parlor"   | "3"
}

pub view Controls() {
  <div class="controls" on.mousedown.prevent={focus_the_inn()}>
    for ploy in Ploy.all { <PloyButton ploy={ploy} evening={game.evening}/> }
    <RevealButton evening={game.evening}/>
  </div>
}

view PloyButton(ploy: Ploy, evening: Evening) {
  <button
    class="ploy plain"
    id="ploy-{ploy.name}"
    aria-label={ploy.label}
    aria-describedby="forecast-{ploy.name}"
    disabled={not game.is_seated or not evening.can_try(ploy.clue)}
    on.click={
      game.try_ploy(ploy.clue)
      focus_the_inn()
    }
  >
    <strong>
      match ploy {
        :soup => <Icon name={icons.soup}/>
        :anthem => <Icon name={icons.music}/>
        :coin => <Icon name={icons.coins}/>
      }
      {ploy.label}
      <KeyCaps keys={ploy.keys}/>
    </strong>
    <small id="forecast-{ploy.name}">
      if forecast_of(ploy.clue, evening) is some(Forecast { hearers, guessers }) {
        <span>"{hearers.size} would hear, in hall and {ploy.reach}"</span>
        if not guessers.is_empty() { <b>"{guessers.size} would guess!"</b> }
      } else if not evening.allows(ploy.clue) {
        "Not tonight"
      } else if evening.has_tried(ploy.clue) {
        "Used"
      } else {
        "In a moment"
      }
    </small>
  </button>
}

view RevealButton(evening: Evening) {
  in_view = evening.staff.count(servant => servant.sees_king())
  insulters = evening.staff.count(servant => servant.can_be_caught())

  <button
    class="reveal plain"
    aria-label="Throw off the cloak"
    aria-describedby="witnesses prize"
    disabled={not game.is_seated}
    on.click={game.throw_off_cloak()}
  >
    <Icon name={icons.crown}/>
    <span>
      <strong>"Throw off the cloak" <KeyCaps keys="space"/></strong>
      <small id="witnesses">
        "{in_view} of {evening.staff.size} would see"
        if insulters > 0 { <b>", {insulters} mid-insult!"</b> }
      </small>
    </span>
    <span id="prize">
      <span id="stakes">"{tableau.stakes(evening)}"</span>
      if evening.grudge is not none {
        match seals.seal_at_stake(evening) {
          some(seal) => <small id="promise" class={seal.name}>"{seal.name} seal"</small>
          none => <small id="promise">"no seal"</small>
        }
      }
    </span>
  </button>
}
