import test_tabs { BrowserTab, css, open_tab, wait }
import ../playing { encloses, play_grudge, press_at, score_key, seal_key, sit_down, window_of }

with test_tabs

const no_seals: List<Text> = List.filled(7, "no seal yet")

// Opens the list, reads its seals and closes it.
fn seals_in(tab: BrowserTab) -> List<Text> {
  wait(1s)
  tab.click("Grudges")
  seals = tab.texts(css("dialog .seal"))
  tab.click("Close")
  seals
}

fn choose(tab: BrowserTab, number: Int) {
  wait(1s)
  tab.click("Grudges")
  tab.click(css("#grudge-{number}"))
}

test "the list gives each grudge's terms, and the one that's chosen waits for a table" {
  tab = sit_down(3)
  if each(true, false) { tab.reload() } else { press_at(tab, [(10, "space")]) }
  wait(1s)
  tab.click("Grudges")
  expect tab.texts(css("dialog .terms")) == [
    "Grudge 1: The horse Mr. Grubb sees the crown, having sold the horse and not made amends for it. All ploys. Closes at 12:00. Gold at 650.",
    "Grudge 2: Soup, at once At least six see the crown, including Big Bertha. Only the soup. Closes at 8:30. Gold at 400.",
    "Grudge 3: Red-handed At least four are caught mid-insult. Only the anthem. Closes at 12:00. Gold at 600.",
    "Grudge 4: Spare the boy Wat misses the crown, and everyone else sees it. Only the coin. Closes at 10:00. Gold at 425.",
    "Grudge 5: None the wiser At least 450 points, and nobody anywhere has guessed. All ploys. Closes at 12:00. Gold at 650.",
    "Grudge 6: Too late for sorry At least five witnesses have guessed, and nobody anywhere has made amends. All ploys. Closes at 12:00. Gold at 550.",
    "Grudge 7: Full house All seven see the crown, each with at least four slights standing. All ploys. Closes at 12:00. Gold at 675.",
  ]

  tab.click(css("#grudge-4"))
  wait(5s)
  expect tab.texts(css(".terms strong")) == ["Grudge 4: Spare the boy"]
  expect tab.texts(css("#time, #closing")) == ["7:00", "10:00"]
    and tab.is_focused("Ask for a table")
  tab.click("Ask for a table")
  expect tab.has_text(css("#demand"), "Wat misses the crown")
}

test "an ordinary evening is within reach of a grudge's welcome" {
  tab = open_tab("/?grudge=2")
  tab.click("Grudges")
  expect not tab.screen().lower_ascii().contains("midnight")
  tab.click("An ordinary evening")
  expect tab.count(css(".terms")) == 0 and tab.texts(css("#closing")) == ["midnight"]
  expect tab.is_focused("Ask for a table")
}

test "the list keeps the horse's gold through worse reveals and a reload" {
  set_time_limit(240s)
  tab = play_grudge(1, [(150, "space")])
  expect tab.texts(css("#score, #outcome :is(h3, li)"))
    == ["65", "No seal", "Mr. Grubb (in the parlor) didn't see the crown."]
  expect seals_in(tab) == no_seals
  replays: List<(Int, List<Text>)> = [
    (865, ["710", "Gold seal!"]),
    (200, ["250", "Red seal, 400 points short of gold"]),
    (1150, ["120", "No seal", "Mr. Grubb made amends for the horse at 11:28."]),
  ]
  for (at, verdict) in replays {
    tab.click("Replay this one")
    press_at(tab, [(at, "space")])
    expect tab.texts(css("#score, #outcome :is(h3, li)")) == verdict
    expect seals_in(tab) == ["gold seal"] + no_seals[1..]
  }

  tab.reload()
  expect seals_in(tab) == ["gold seal"] + no_seals[1..] and tab.is_visible("Best: 710")
}

test "a save from before the grudges opens whole, and two tabs' seals are both kept" {
  set_time_limit(120s)
  first = open_tab("/?grudge=2")

  // This is just as that version wrote it, whatever a save holds now.
  first.store(:local, score_key, `{"best_score":485,"is_muted":true}`)
  first.reload()
  second = open_tab("/")
  expect first.is_visible("Best: 485") and first.is_visible("Turn sound on")
  expect seals_in(first) == no_seals

  first.click("Ask for a table")
  press_at(first, [(300, "1"), (330, "space")])
  plays: List<(Int, List<(Int, Str)>)> = [(2, [(300, "1"), (320, "space")]), (1, [(200, "space")])]
  for (number, keys) in plays {
    choose(second, number)
    second.click("Ask for a table")
    press_at(second, keys)
    expect second.has_text(css("#outcome"), "Red seal")
  }

  for tab in [first, second] {
    tab.reload()
    expect seals_in(tab) == ["red seal", "gold seal"] + no_seals[2..]
    expect tab.is_visible("Best: 485") and tab.is_visible("Turn sound on")
  }
}

// Ends the full house at this tick, with red seals saved for the others that are named.
fn full_house_after(sealed: [Grudge], ends_at: Int) -> BrowserTab {
  tab = play_grudge(7, [(790, "3"), (ends_at, "p")])
  pairs = sealed.map(grudge => `["` + grudge.name + `","red"]`).join(",")
  tab.store(:local, seal_key, `{"best":[` + pairs + `]}`)
  tab.press("space")
  wait(1s)
  tab
}

test "the next grudge is the next without a seal, wrapping round" {
  set_time_limit(120s)
  (sealed, ends_at, next) = each((2, 830, "Grudge 3: Red-handed"), (6, 829, "Grudge 7: Full house"))
  tab = full_house_after(Grudge.all[..sealed], ends_at)
  expect tab.count(css("#settled")) == 0
  tab.click("Next grudge")
  wait(5s)
  expect tab.texts(css(".terms strong")) == [next] and tab.texts(css("#time")) == ["7:00"]
  expect tab.is_focused("Ask for a table")
}

test "with no grudge left, the ending congratulates the King" {
  set_time_limit(120s)
  tab = full_house_after(Grudge.all[..6], 830)
  expect tab.has_text(css("#settled"), "Congratulations") and not tab.is_visible("Next grudge")
}

test "the list opens at its beginning and fits any window, and a choice leaves the way in in sight" {
  set_time_limit(120s)
  (width, height) = each((320, 568), (568, 320), (1366, 768))
  tab = open_tab("/")
  tab.resize(width, height)
  window = window_of(width, height)
  expect encloses(window, tab.bounding_box("Grudges"))
  tab.click("Grudges")
  wait(1s)
  for part in [css("dialog"), css("dialog h2"), css("#grudge-1"), "Close"] {
    expect encloses(window, tab.bounding_box(part))
  }

  expect not tab.overflows_horizontally(css("dialog"))
  tab.click(css("#grudge-6"))
  for part in [css(".terms"), "Ask for a table", "Grudges"] {
    expect encloses(window, tab.bounding_box(part))
  }
}
