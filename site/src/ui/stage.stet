// The stage on which the inn is shown during an evening, and which scrolls where it doesn't all
// fit.
import browser
import page
import ../art/layout { close_up, whole_inn }
import ../art/scene { Scene }
import ../game
import ./screen

pub view Stage() {
  // On a phone the inn is wider than its stage, so this scrolls to the King whenever the phone is
  // turned. The stage is a tab stop so that the arrow keys can scroll it too.
  task center_on_king {
    restart on screen.is_sideways

    var centered_for: Int? = none
    loop {
      await next_draw()
      overhang = overhang_of_inn()
      if overhang != centered_for {
        Window.scroll("stage", overhang / 2, 0)
        Window.scroll("html", 0, 0)
        centered_for = overhang
      }

      await Window.wait_for(["resize"])
    }
  }

  <div class="theater">
    <div id="stage" role="group" aria-label="The inn" tabindex="0" autofocus={game.has_begun}>
      <svg
        viewBox={whole_inn.view_box()}
        style.--inn-width={whole_inn.width()}
        style.--inn-height={layout.height}
        style.--close-up-width={close_up.width()}
        preserveAspectRatio="xMidYMax"
        role="img"
        aria-label="The inn, cut away to show its six rooms"
      >
        <Scene evening={game.evening} is_close_up={screen.is_close_up}/>
      </svg>
    </div>
    if game.is_paused {
      <button class="paused" on.mousedown.prevent={focus_the_inn()} on.click={game.toggle_pause()}>
        "Paused. Carry on"
      </button>
    }
  </div>
}

// This gives Space back to the cloak, as keys.stet explains. It doesn't scroll, since that would
// move a button from under the pointer.
pub fn focus_the_inn() {
  stage = document.get_element_by_id("stage") else panic("the stage is drawn")
  stage.focus(prevent_scroll: true)
}

// How much wider the inn is than its stage, where it scrolls. On an upright phone it's two windows
// wide. That isn't measured, since measuring would send every page test to Chromium.
fn overhang_of_inn() -> Int {
  if screen.is_sideways { width_of("#stage > svg") - width_of("#stage") } else { Window.size().0 }
}

fn width_of(selector: Str) -> Int {
  box = page.rect(selector) else panic("the stage is drawn")
  box.width.to_int() else panic("a width is finite")
}
