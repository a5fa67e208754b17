import test_tabs { css, open_tab, wait }
import ./playing {
  as_saved, gather_a_crowd, play_grudge, press_at, save_best, score_key, seal_key, sit_down,
  sit_until, wait_ticks,
}

with test_tabs

test "the best score outlasts a tie, a worse evening and a reload" {
  set_time_limit(120s)
  tab = gather_a_crowd()
  expect tab.count(css("#best")) == 0
  tab.press("space")
  expect tab.texts(css("#standing")) == ["your best yet!"]
  wait(1s)
  tab.click("Replay this one")
  press_at(tab, [(640, "2"), (720, "space")])
  expect tab.texts(css("#score")) == ["485"] and tab.texts(css("#standing")) == ["points"]
  wait(1s)
  tab.click("Another evening")
  wait(5s)
  tab.press("space")
  expect tab.texts(css("#standing")) == ["points"]
  tab.reload()
  expect tab.texts(css("#best")) == ["Best: 485"]
}

test "a full or damaged store doesn't spoil the reveal" {
  tab = gather_a_crowd()
  tab.store(:local, score_key, "\{\"best_score\": -5")
  tab.set_storage_full(true)
  tab.press("space")
  expect tab.texts(css("#score")) == ["485"]
}

test "turning the sound off is remembered, and leaves Space to the game" {
  tab = open_tab("/?evening=3")
  tab.click("Ask for a table")
  wait(500ms)
  tab.click("Turn sound off")
  tab.press("space")
  expect tab.count(css("#score")) == 1
  tab.reload()
  expect tab.is_visible("Turn sound on")
}

test "a best score that an earlier version saved is kept when the sound is switched" {
  tab = open_tab("/")
  tab.store(:local, score_key, `{"best_score":310}`)
  tab.reload()
  tab.click("Turn sound off")
  tab.reload()
  expect tab.texts(css("#best")) == ["Best: 310"] and tab.is_visible("Turn sound on")
}

test "of two tabs that play at once, the better score is kept, whichever ends first" {
  set_time_limit(120s)
  better = sit_down(3)
  worse = sit_down(3)
  press_at(better, [(640, "2")])
  wait_ticks(80)
  is_better_first = each(true, false)
  if is_better_first { better.press("space") }
  worse.press("space")
  if not is_better_first { better.press("space") }

  expect worse.texts(css("#standing"))
    == [if is_better_first { "points" } else { "your best yet!" }]
  expect better.texts(css("#standing")) == ["your best yet!"]
  worse.reload()
  expect worse.texts(css("#best")) == ["Best: 485"] and better.texts(css("#best")) == ["Best: 485"]
}

test "a tab that missed another's better score doesn't call its own the best yet" {
  tab = gather_a_crowd()
  tab.store(:local, score_key, as_saved(600, true), is_heard: false)
  tab.press("space")
  expect tab.texts(css("#best")) == ["Best: 600"] and tab.texts(css("#score")) == ["485"]
  expect tab.texts(css("#standing")) == ["points"]
}

test "a score is judged against the newest save, whether or not the tab heard of it" {
  set_time_limit(120s)
  tab = sit_until(3, 50)
  best = each(89, 90, 91)
  is_quiet = each(true, false)
  tab.store(:local, score_key, as_saved(best, is_quiet), is_heard: each(true, false))
  tab.press("space")
  expect tab.texts(css("#score")) == ["90"]
  expect tab.texts(css("#standing")) == [if best < 90 { "your best yet!" } else { "points" }]
  expect tab.stored(:local, score_key) == as_saved(max(best, 90), is_quiet)
}

test "the sound's button does what it says, whether or not the tab heard of the newest save" {
  tab = open_tab("/")
  if each(true, false) { tab.click("Turn sound off") }
  tab.store(:local, score_key, as_saved(70, each(true, false)), is_heard: each(true, false))
  wants_quiet = tab.is_visible("Turn sound off")
  tab.click(if wants_quiet { "Turn sound off" } else { "Turn sound on" })
  expect tab.stored(:local, score_key) == as_saved(70, wants_quiet)
}

test "a seal is added to the newest save, whether or not the tab heard of it" {
  tab = play_grudge(2, [(300, "1"), (320, "p")])
  (before, after) = each(
    (`{"best":[["horse","gold"]]}`, `{"best":[["horse","gold"],["soup_at_once","red"]]}`),
    (`{"best":[["soup_at_once","gold"]]}`, `{"best":[["soup_at_once","gold"]]}`),
  )
  tab.store(:local, seal_key, before, is_heard: each(true, false))
  tab.press("space")
  expect tab.stored(:local, seal_key) == after
  expect tab.stored(:local, score_key) == as_saved(345, true)
}

test "an ordinary evening saves no seal" {
  tab = sit_down(164)
  press_at(tab, [(300, "1"), (330, "space")])
  expect tab.texts(css("#score")) == ["475"] and tab.stored(:local, seal_key) is none
}

test "a full or damaged store doesn't spoil the seal, or lose the best score" {
  tab = play_grudge(2, [(300, "1"), (330, "p")])
  save_best(tab, 485)
  tab.store(:local, seal_key, `{"best":[["horse","green"]]}`)
  tab.set_storage_full(each(true, false))
  tab.press("space")
  expect tab.is_visible("Gold seal!") and tab.texts(css("#best")) == ["Best: 485"]
}
