import test_tabs { css, wait }
import ../playing { gather_a_crowd, sit_down }

with test_tabs

test "a replay starts the same evening afresh" {
  set_time_limit(120s)
  tab = gather_a_crowd()
  tab.press("space")
  wait(1s)
  tab.click("Replay this one")
  expect tab.texts(css(".ledger .worth")) == ["0", "0", "0", "0", "0", "0", "0"]
  wait(64.05s)
  tab.press("2")
  wait(8s)
  tab.press("space")
  expect tab.texts(css("#score")) == ["485"]
}

test "the copied link opens the evening that was just played" {
  tab = sit_down(3)
  wait(1s)
  tab.press("space")
  wait(1s)
  tab.click("Another evening")
  wait(30.05s)
  cards = tab.texts(css(".ledger li"))
  tab.press("space")
  wait(1s)
  tab.click("Copy a link to it")
  expect tab.is_visible("Copied. Whoever opens it gets this same evening.")
  (_, number) = (tab.copied() else "").cut_text("/?evening=")
  expect number != "3"

  friend = sit_down((number else "").to_int() else panic("the link has no number"))
  wait(30.05s)
  expect friend.texts(css(".ledger li")) == cards
}

type Refusing {}

Refusing is Copier {
  fn copy_text(self, _text: Str) -> Copier.copy_text { :refused }
}

test "a browser that won't copy shows the whole link" with Copier = Refusing {} {
  tab = sit_down(3)
  wait(1s)
  tab.press("space")
  wait(1s)
  tab.click("Copy a link to it")
  expect tab.has_text(css("#copied"), "wouldn't copy")
    and tab.has_text(css("#copied"), "/?evening=3")
}
