// The game's keys, and who gets Space. That goes by where the focus is:
//
// - On the inn, on the cloak's button or nowhere, Space throws off the cloak during an evening.
// - On any other button, it presses that button, as on any page.
// - On the plaque, where an ending puts the focus, it does nothing.
//
// So that a player who hasn't pressed Tab can count on Space, the mouse never gives the focus to a
// button during an evening. A move's button, or "Paused. Carry on", hands it to the inn by
// `stage.focus_the_inn`, and the top bar leaves it where it was.
import browser
import widgets/shortcuts { Command }
import ../game
import ./controls { Ploy }

pub type Shortcut = unmask | ploy(Ploy) | pause

pub fn commands() -> List<Command<Shortcut>> {
  [Command { id: Shortcut.unmask, label: "Throw off the cloak", keys: "space" }]
    + Ploy.all.map(ploy => Command { id: Shortcut.ploy(ploy), label: ploy.label, keys: ploy.keys })
    + [Command { id: Shortcut.pause, label: "Pause or resume", keys: "p" }]
}

var listener = shortcuts.Listener()

// Every key that's pressed outside a dialog comes here. Returns what it asks of the game.
pub fn hear(event: KeyEvent) -> Shortcut? {
  if event.key == " " {
    if has_focus("button:not(.reveal)") { return none }

    // A second press would scroll the picture away. One with Shift is meant to scroll.
    if has_focus("#plaque") and not event.shift { event.prevent_default() }
  }

  if not game.is_under_way { return none }
  shortcut = try @listener.press(event, commands())
  if event.repeat { none } else { shortcut }
}

fn has_focus(selector: Str) -> Bool { document.active_element?.matches(selector) else false }
