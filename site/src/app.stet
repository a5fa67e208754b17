// A game in which a disguised king endures an inn's service, and picks his moment to be recognized.
import widgets/dialog
import widgets/shortcuts
import ./game
import ./rules/collection { Collection }
import ./rules/memory { Saved }
import ./rules/sitting { Sitting }
import ./saved
import ./sound { Accompaniment }
import ./ui/again
import ./ui/controls { Controls }
import ./ui/copying { BrowserCopier, Copier }
import ./ui/ending { Ending }
import ./ui/grudge_list
import ./ui/keys { Shortcut }
import ./ui/ledger { Ledger, Ticker }
import ./ui/screen
import ./ui/stage { Stage }
import ./ui/top_bar { TopBar }
import ./ui/welcome { HowToPlay, Welcome }

with Copier = BrowserCopier {}

// These cover every handler and task of the page, even one that's added later. The page makes just
// one Sitting, so that nothing can get round its methods' claims by starting another.
claim never uses Sitting.new except [game.sitting]

// Only the clock lets time pass, and only the player's keys and buttons make a move.
claim never uses Sitting.tick except [game.keep_time]
claim never uses Sitting.try_ploy except [obey, controls.PloyButton]
claim never uses Sitting.throw_off_cloak except [obey, controls.RevealButton]
claim never uses obey except [Page]
claim never uses Sitting.begin except [Welcome, again.Again]
claim never uses Sitting.choose except [grudge_list.GrudgesButton, again.Again]

// Only three functions write to storage, and none starts what's saved afresh.
claim never uses Storage.set except [saved.record_score, saved.record_seal, saved.toggle_sound]
claim never uses Saved.new except [saved.slot]
claim never uses Collection.new except [saved.seal_slot]

// The only score that's ever recorded is that of the evening in which the cloak has just come off.
claim never uses Saved.record except [saved.record_score]

claim before saved.record_score(played) {
  any Sitting.throw_off_cloak(sitting) returned _ { identical(played, sitting.evening) }
}

// The same goes for a seal.
claim never uses Collection.record except [saved.record_seal]

claim before saved.record_seal(played) {
  any Sitting.throw_off_cloak(sitting) returned _ { identical(played, sitting.evening) }
}

fn obey(shortcut: Shortcut) {
  match shortcut {
    :unmask => game.throw_off_cloak()
    :ploy(ploy) => game.try_ploy(ploy.clue)
    :pause => game.toggle_pause()
  }
}

view Page() {
  var shows_help = false

  <main
    class="dark"
    class.still={game.is_paused or game.evening.is_over()}
    class.sideways={screen.is_sideways and not game.evening.is_over()}
    class.demanding={game.grudge_under_way is not none}
    on.keydown={if keys.hear(event) is some(shortcut) { obey(shortcut) }}
  >
    <TopBar
      on.help={
        game.pause()
        @shows_help = true
      }
    />
    if game.evening.is_over() { <Ending played={game.evening}/> } else { <Inn/> }
    <Accompaniment/>
    if @shows_help { <Help on.close={@shows_help = false}/> }
  </main>
}

view Inn() {
  <Stage/>
  <div class="desk">
    if game.has_begun {
      <Ticker evening={game.evening}/>
      <Controls/>
      <Ledger evening={game.evening}/>
    } else {
      <Welcome/>
    }
  </div>
}

view Help(on.close) {
  <dialog.Dialog aria-label="The rules" class="help stack" on.close={on.close()}>
    <HowToPlay/>
    <shortcuts.Sheet commands={keys.commands()}/>
    <button type="button" class="primary" on.click={on.close()}>"Very well"</button>
  </dialog.Dialog>
}
