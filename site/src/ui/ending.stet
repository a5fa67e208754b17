// The frozen tableau in its frame, with a caption for everyone.
import browser
import ../art/bubbles
import ../art/layout { close_up }
import ../art/scene { Scene }
import ../art/stamp { Stamp }
import ../game
import ../rules/clock { Tick }
import ../rules/evening { Evening }
import ../rules/grudges { Occasion }
import ../rules/hindsight
import ../rules/seals
import ../rules/tableau { Caption }
import ../saved
import ../words/verdict
import ./caption { CaptionCard }
import ./chart { Hindsight }
import ./columns { in_two_columns }
import ./copying { Copier }
import ./grudge_list { GrudgesButton }
import ./guards
import ./outcome { Outcome }

pub view Ending(evening: Evening) {
  // The picture, the plaque and the cards show this in place of the player's own moment.
  var chance: Evening? = none
  var switches = 0

  live shown = @chance else evening

  fn show(at: Tick?) {
    @chance = at.map(tick => hindsight.revealed_at(evening, tick))
    @switches += 1
    guards.guard_the_switch()
  }

  // The focus goes to the plaque and not to a button, so a second press of Space can't dismiss the
  // tableau. In a short window, that would scroll the picture away.
  task show_the_picture {
    restart on @switches

    await next_draw()
    Window.focus("plaque")
    Window.scroll_into_view("picture")
  }

  (left, right) = in_two_columns(@shown)

  <div class="ending" class.revealed={@shown.is_revealed} class.switched={@switches > 0}>
    <div class="middle">
      // Each picture is drawn afresh, or people would slide from one moment to the other.
      <Picture key={@switches} evening={@shown}/>
      <Plaque evening={@shown} is_chance={@chance is not none} on.back={show(none)}/>
      if evening.grudge is some(grudge) {
        <Outcome grudge={grudge} evening={evening}/>
      }
      <Again occasion={evening.occasion()}/>
      <Hindsight evening={evening} on.show={show(value)}/>
    </div>
    <Column captions={left} shown={@shown} played={evening}/>
    <Column captions={right} shown={@shown} played={evening}/>
  </div>
}

view Picture(evening: Evening) {
  top = bubbles.top_of_last_picture(evening)

  <div id="picture" class="frame">
    <svg
      viewBox="{close_up.left} {top} {close_up.right - close_up.left} {550 - top}"
      role="img"
      aria-label="The hall and the gallery, frozen"
    >
      <Scene evening={evening}/>
    </svg>
  </div>
}

view Plaque(evening: Evening, is_chance: Bool, on.back) {
  <div id="plaque" class="plaque" tabindex="-1" autofocus on.keydown.space.prevent={}>
    <div>
      if is_chance {
        <h2>"Your best chance"</h2>
        <p id="summary">{verdict.summary_of_chance(evening)}</p>
      } else {
        <h2>{verdict.headline(evening)}</h2>
        <p id="summary">{verdict.summary(evening)}</p>
      }
    </div>
    if not is_chance and seals.seal_of(evening) is some(seal) { <Stamp seal={seal}/> }
    <p class="total">
      <strong id="score">"{tableau.score(evening)}"</strong> <span id="standing">
        if game.is_new_best and not is_chance { "your best yet!" } else { "points" }
      </span>
    </p>
    if is_chance {
      <button on.keydown.space={event.stop_propagation()} on.click={on.back()}>
        "Back to my moment"
      </button>
    }
  </div>
}

view Again(occasion: Occasion) {
  var notice = ""

  fn copy_link() {
    link = link_to(occasion)
    @notice = if (await Copier.copy_text(link)) == :copied {
      "Copied. Whoever opens it gets this same {if occasion is :grudge(_) { "grudge" } else { "evening" }}."
    } else {
      "This browser wouldn't copy it. The link is {link}"
    }
  }

  <div class="again">
    if occasion is :grudge(grudge) {
      match saved.seals.next_unsealed(grudge) {
        some(next) => <button
          class="primary"
          class.dimmed={guards.dims_ways_out}
          disabled={guards.disables_buttons}
          on.click={game.choose(:grudge(next))}
        >
          "Next grudge"
        </button>
        none => <p id="settled">"Congratulations, Your Majesty! All seven grudges are settled."</p>
      }
    }
    <button
      class.primary={occasion is :ordinary(_)}
      class.dimmed={guards.dims_ways_out}
      disabled={guards.disables_buttons}
      on.click={game.begin_another()}
    >
      "Another evening"
    </button>
    <button
      class.dimmed={guards.dims_ways_out}
      disabled={guards.disables_buttons}
      on.click={game.begin(occasion)}
    >
      "Replay this one"
    </button>
    <button disabled={guards.disables_buttons} on.click={await copy_link()}>
      "Copy a link to it"
    </button>
    <GrudgesButton class.dimmed={guards.dims_ways_out} disabled={guards.disables_buttons}/>
    <p id="copied" role="status">
      if not @notice.is_empty() { {@notice} }
    </p>
  </div>
}

fn link_to(occasion: Occasion) -> Text {
  query = match occasion {
    :ordinary(number) => "evening={number}"
    :grudge(grudge) => "grudge={grudge.number()}"
  }

  "{window.location.origin}{window.location.pathname}?{query}"
}

view Column(captions: List<Caption>, shown: Evening, played: Evening) {
  <div class="column">
    for caption in captions key caption.who {
      <CaptionCard caption={caption} shown={shown} played={played}/>
    }
  </div>
}
