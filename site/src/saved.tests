import test_tabs { css, open_tab, wait }
import ./playing { gather_a_crowd, sit_down }

with test_tabs

test "the best score outlasts a tie, a worse evening and a reload" {
  tab = gather_a_crowd()
  expect tab.count(css("#best")) == 0
  tab.press("space")
  expect tab.texts(css("#standing")) == ["your best yet!"]
  wait(1s)
  tab.click("Replay this one")
  wait(64.05s)
  tab.press("2")
  wait(8s)
  tab.press("space")
  expect tab.texts(css("#score")) == ["485"] and tab.texts(css("#standing")) == ["points"]
  wait(1s)
  tab.click("Another evening")
  wait(5s)
  tab.press("space")
  expect tab.texts(css("#standing")) == ["points"]
  tab.reload()
  expect tab.texts(css("#best")) == ["Best: 485"]
}

test "a full or damaged store doesn't spoil the reveal" {
  tab = gather_a_crowd()
  tab.store(:local, "king-orders-soup", "\{\"best_score\": -5")
  tab.set_storage_full(true)
  tab.press("space")
  expect tab.texts(css("#score")) == ["485"]
}

test "turning the sound off is remembered, and leaves Space to the game" {
  tab = open_tab("/?evening=3")
  tab.click("Ask for a table")
  wait(500ms)
  tab.click("Turn sound off")
  tab.press("space")
  expect tab.count(css("#score")) == 1
  tab.reload()
  expect tab.is_visible("Turn sound on")
}
