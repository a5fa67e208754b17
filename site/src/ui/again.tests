import test_tabs { css, wait }
import ../playing { gather_a_crowd, press_at, sit_down, wait_for_tick }

with test_tabs

test "a replay starts the same evening afresh" {
  set_time_limit(120s)
  tab = gather_a_crowd()
  tab.press("space")
  wait(1s)
  tab.click("Replay this one")
  expect tab.texts(css(".ledger .worth")) == ["0", "0", "0", "0", "0", "0", "0"]
  press_at(tab, [(640, "2"), (720, "space")])
  expect tab.texts(css("#score")) == ["485"]
}

test "the copied link opens the evening that was just played" {
  tab = sit_down(3)
  wait(1s)
  tab.press("space")
  wait(1s)
  tab.click("Another evening")
  wait_for_tick(300)
  cards = tab.texts(css(".ledger li"))
  tab.press("space")
  wait(1s)
  tab.click("Copy a link to it")
  expect tab.is_visible("Copied. Whoever opens it gets this same evening.")
  (_, number) = (tab.copied() else "").cut_text("/?evening=")
  expect number != "3"

  friend = sit_down((number else "").to_int() else panic("the link has no number"))
  wait_for_tick(300)
  expect friend.texts(css(".ledger li")) == cards
}

type Refusing {}

Refusing is Copier {
  fn copy_text(self, _text: Str) -> Copier.copy_text { :refused }
}

test "a browser that won't copy shows the whole link" with Copier = Refusing {} {
  tab = sit_down(3)
  wait(1s)
  tab.press("space")
  wait(1s)
  tab.click("Copy a link to it")
  expect tab.has_text(css("#copied"), "wouldn't copy")
    and tab.has_text(css("#copied"), "/?evening=3")
}
