// The frozen tableau in its frame, with a caption for everyone. In all of the ending's views,
// `played` is the evening as the player ended it. `shown` is the one in the picture, on the plaque
// and on the cards, which is either that or the chance that they missed.
import ../art/bubbles
import ../art/layout { close_up }
import ../art/scene { Scene }
import ../rules/clock { Tick }
import ../rules/evening { Evening }
import ../rules/hindsight
import ../rules/tableau { Caption }
import ./again { Again }
import ./caption { CaptionCard }
import ./chart { Hindsight }
import ./columns { in_two_columns }
import ./guards
import ./outcome { Outcome }
import ./plaque { Plaque }

pub view Ending(played: Evening) {
  var chance: Evening? = none
  live shown = @chance else played

  // Each picture is drawn afresh, or people would slide from one moment to the other.
  var picture_number = 0

  // A seal is stamped once, and is already there when the player comes back to it.
  var stamps_seal = true

  fn switch_to(chance_at: Tick?) {
    @chance = chance_at.map(tick => hindsight.revealed_at(played, tick))
    @picture_number += 1
    @stamps_seal = false
    guards.guard_the_switch()
    bring_into_sight.restart()
  }

  // The focus goes to the plaque and not to a button, so a second press of Space can't dismiss the
  // tableau. In a short window, moving it there would scroll the picture away.
  task bring_into_sight {
    await next_draw()
    Window.focus("plaque")
    Window.scroll_into_view("picture")
  }

  (left, right) = in_two_columns(@shown)

  <div class="ending" class.revealed={@shown.is_revealed} class.stamping={@stamps_seal}>
    <div class="middle">
      <Picture key={@picture_number} shown={@shown}/>
      <Plaque
        shown={@shown}
        played={played}
        is_chance={@chance is not none}
        on.back={switch_to(none)}
      />
      if played.grudge is some(grudge) { <Outcome grudge={grudge} played={played}/> }
      <Again occasion={played.occasion()}/>
      <Hindsight played={played} on.show={switch_to(value)}/>
    </div>
    <Column captions={left} shown={@shown} played={played}/>
    <Column captions={right} shown={@shown} played={played}/>
  </div>
}

view Picture(shown: Evening) {
  <div id="picture" class="frame">
    <svg
      viewBox={close_up.view_box(top: bubbles.top_of_last_picture(shown))}
      role="img"
      aria-label="The hall and the gallery, frozen"
    >
      <Scene evening={shown}/>
    </svg>
  </div>
}

view Column(captions: List<Caption>, shown: Evening, played: Evening) {
  <div class="column">
    for caption in captions key caption.who {
      <CaptionCard caption={caption} shown={shown} played={played}/>
    }
  </div>
}
