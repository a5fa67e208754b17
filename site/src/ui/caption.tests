import test_tabs { BrowserTab, css, wait }
import ../playing { gather_a_crowd, play_evening, play_grudge, show_me }

with test_tabs

test "the tableau captions each person, and only witnesses score" {
  tab = gather_a_crowd()
  tab.click("Throw off the cloak")
  expect tab.texts(css("#score")) == ["485"]
  expect tab.is_visible("Osric the Terrible")
  expect tab.texts(css("#summary"))
    == ["At 10:00 the cloak came off before 6 of the 7 staff, 3 of them mid-insult."]
  expect tab.texts(css(".witness h3"))
    == ["Mrs. Grubb", "Mr. Grubb", "Orlando", "Dot", "Nell", "Wat"]
  expect tab.texts(css(".witness .points")) == ["70", "70", "85", "75", "115", "70"]
  expect tab.texts(css("#caption-minstrel li")) == [
    "7:23 Did an impression of the King 20",
    "8:12 Sang that the King is a pudding in a hat 30",
    "9:58 Charged the King to stop playing 10",
    "Caught mid-insult! 25",
  ]

  expect tab.texts(css(".absent small")) == ["the cook, safe in the kitchen"]
  expect tab.texts(css(".absent .points")) == ["0"]
  expect tab.count(css(".absent li")) == 5 and tab.count(css(".absent b")) == 0
  expect tab.count(css("#majesty")) == 1 and tab.count(css("#stranger")) == 0
  expect tab.count(css(".frame .recoiling")) == 6 and tab.count(css(".plate")) == 6
}

test "amends are struck out and score nothing, and a guess shows its evidence" {
  tab = play_evening(3, [(640, "2"), (680, "1"), (750, "space")])
  expect tab.texts(css("#caption-barmaid li")) == [
    "7:09 Declared the King not her table 10",
    "8:07 Served the King a thumb in his soup 20",
    "8:41 Poured soup into the royal lap made amends at 10:07",
    "9:27 Filled the King's mug with dregs 20",
  ]

  expect tab.texts(css("#caption-barmaid .points")) == ["50"]
  expect tab.texts(css("#caption-barmaid .guess"))
    == ["Guessed at 9:50, from the portrait, the gold in the hood, the royal “we”, the wave."]
}

// Each slight on the cards, with its time, and without its amends or its points.
fn slights_on_cards(tab: BrowserTab) -> List<Text> {
  times = tab.texts(css("article time"))
  charges = tab.texts(css("article time + span s, article time + span:not(:has(s))"))
  List.filled_by(times.size, i => "{times[i]} {charges[i]}").sorted()
}

fn is_supposed(words: Str) -> Bool { words.lower_ascii().contains("would have") }

test "a later chance tells what came after the reveal as what would have happened" {
  set_time_limit(120s)
  tab = play_evening(1, [(160, "space")])
  wait(1s)
  (own_ending, own_slights) = (tab.screen(), slights_on_cards(tab))
  expect tab.texts(css("#score")) == ["190"] and own_slights.size == 7
  tab.click("Show me")
  expect tab.texts(css("#summary, #score")) == [
    "At 11:05 the cloak would have come off before 5 of the 7 staff, 1 of them mid-insult.",
    "415",
  ]

  expect slights_on_cards(tab).filter(slight => not is_supposed(slight)) == own_slights
  expect slights_on_cards(tab).count(slight => is_supposed(slight)) == 23
  expect tab.texts(css("#caption-innkeeper :is(.points, li)")) == [
    "70",
    "7:09 Called the King “your sort” 20",
    "7:33 Moved the King next to the drain 10",
    "10:20 Would have sold the King's horse for a shilling 30",
    "10:51 Would have charged the King rent for his chair 10",
  ]

  expect tab.texts(css("#caption-landlady :is(.points, li)")) == [
    "0",
    "7:39 Referred to the King as “it” would have made amends at 10:17",
    "8:32 Would have given the King's bed to a poodle would have made amends at 10:00",
    "9:32 Would have offered the King half a pigsty would have made amends at 10:54",
  ]

  expect tab.has_text(css("#caption-landlady .guess"), "Would have guessed at 9:35, from the gold")
  expect tab.texts(css("#caption-maid small"))
    == ["the chambermaid, would have been safe in the loft"]
  tab.click("Back to my moment")
  expect tab.screen() == own_ending
}

test "a slight at the very moment of the reveal is fact, and one in the next minute isn't" {
  tab = play_grudge(2, [(300, "1"), (310, "space")])
  expect tab.texts(css("#time, #score")) == ["8:17", "280"]
  show_me(tab)
  expect tab.has_text(css("#summary"), "At 8:25") and tab.texts(css("#score")) == ["495"]
  expect slights_on_cards(tab).has("8:17 Told the King that the King would flog him")
  expect slights_on_cards(tab).filter(slight => is_supposed(slight)) == [
    "8:18 Would have offered the King half a pigsty",
    "8:22 Would have called the King a flea-bitten wreck",
    "8:22 Would have poured soup into the royal lap",
    "8:25 Would have mistaken the King for laundry",
  ]
}

test "an earlier chance's slights are all fact, but its reveal and its catches aren't" {
  set_time_limit(120s)
  tab = play_evening(3, [(1150, "space")])
  show_me(tab)
  expect tab.texts(css("#summary, #score")) == [
    "At 10:04 the cloak would have come off before 6 of the 7 staff, 3 of them mid-insult.",
    "545",
  ]

  expect slights_on_cards(tab).size == 27
    and not slights_on_cards(tab).any(slight => is_supposed(slight))
  for name in ["barmaid", "potboy", "minstrel"] {
    expect tab.texts(css("#caption-{name} .caught")) == ["Would have been caught mid-insult! 25"]
  }
}

test "a guess is fact from its very tick, though the clock shows the same minute just before" {
  set_time_limit(120s)
  (ends_at, guessed) = each((620, "Would have guessed at 9:35,"), (621, "Guessed at 9:35,"))
  tab = play_evening(1, [(ends_at, "space")])
  show_me(tab)
  expect tab.texts(css("#time, #score")) == ["9:35", "415"]
  expect tab.texts(css("#caption-landlady .guess"))[0].starts_with(guessed)
}

test "amends are fact from their very tick, and later ones aren't" {
  set_time_limit(120s)
  (ends_at, made) = each((720, "would have made"), (721, "made"))
  tab = play_evening(1, [(ends_at, "space")])
  show_me(tab)
  expect tab.texts(css("#caption-landlady li")) == [
    "7:39 Referred to the King as “it” would have made amends at 10:17",
    "8:32 Gave the King's bed to a poodle {made} amends at 10:00",
    "9:32 Offered the King half a pigsty would have made amends at 10:54",
  ]
}

test "a chance in the same minute supposes only its reveal and its catch, even one that was made" {
  set_time_limit(120s)
  tab = play_evening(14, [(958, "space")])
  expect tab.texts(css("#time, #score")) == ["10:59", "375"]
  expect tab.texts(css("#caption-innkeeper .caught")) == ["Caught mid-insult! 25"]
  expect tab.texts(css("figcaption")) == ["Your best chance was a moment earlier, for 465 points."]
  show_me(tab)
  expect tab.texts(css("#summary"))
    == ["At 10:59 the cloak would have come off before 5 of the 7 staff, 1 of them mid-insult."]
  expect tab.texts(css("#caption-barmaid .points")) == ["90"]
  expect tab.texts(css(".absent small")).sorted()
    == ["the landlady, safe in the bedchamber", "the minstrel, safe in the bedchamber"]
  expect tab.texts(css("article :is(small, li, p)")).count(words => is_supposed(words)) == 1
  expect tab.texts(css("#caption-innkeeper .caught")) == ["Would have been caught mid-insult! 25"]
}
