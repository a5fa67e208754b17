import ../rules/clues { Clue }
import ../rules/helpers { played }

fn complaints(grudge: Grudge, ploys: [(Clue, Int)], ends_at: Int) -> List<Text> {
  evening = played(:grudge(grudge), ploys, ends_at)
  seals.shortfalls(grudge, evening).map(shortfall => complaint(shortfall, evening))
}

test "each part that failed is told with its names or numbers" {
  expect complaints(:horse, [], 4)
    == ["Mr. Grubb (in the parlor) didn't see the crown.", "Mr. Grubb hadn't sold the horse yet."]
  expect complaints(:soup_at_once, [(:soup, 300)], 310) == [
    "Only 5 saw the crown, and it takes 6.",
    "Big Bertha (in the kitchen) didn't see the crown.",
  ]
  expect complaints(:red_handed, [], 4) == ["Nobody was caught mid-insult, and it takes 4."]
  expect complaints(:none_the_wiser, [], 1100)
    == ["You scored 380, and it takes 450.", "Mrs. Grubb and Dot had guessed."]
  expect complaints(:too_late, [], 1100) == [
    "Only 4 of the 5 witnesses had guessed, and it takes 5.",
    "Mr. Grubb, Mrs. Grubb and Nell had made amends.",
  ]
  expect complaints(:too_late, [], 300) == ["No witness had guessed, and it takes 5."]
  expect complaints(:full_house, [], 600) == [
    "Mr. Grubb (in the parlor), Mrs. Grubb (in the bedchamber), Wat (in the kitchen) and Dot (in the loft) didn't see the crown.",
    "It takes 4 slights standing each, but Mr. Grubb had 3, Mrs. Grubb had 2, Big Bertha had 3, Nell had 3, Wat had 3 and Dot had 3.",
  ]
}

test "a cloak that stayed on isn't blamed on where people stood" {
  expect complaints(:soup_at_once, [], 360)
    == ["Nobody saw the crown, and it takes 6.", "Big Bertha didn't see the crown."]
}

test "a hint names its ploy and every minute of its stretch" {
  expect hint(:horse).starts_with("No ploy is needed.")
  expect Grudge.all[1..].map(grudge => copy hint(grudge).cut('.').0) == [
    "Try the soup, and no other ploy, while the clock shows 8:12, 8:13, 8:14 or 8:15",
    "Try the anthem, and no other ploy, while the clock shows 9:41, 9:42 or 9:43",
    "Try the coin, and no other ploy, while the clock shows 9:46, 9:47 or 9:48",
    "Try the coin, and no other ploy, while the clock shows 10:38, 10:39, 10:40 or 10:41",
    "Try the soup, and no other ploy, while the clock shows 10:40, 10:41, 10:42 or 10:43",
    "Try the coin, and no other ploy, while the clock shows 10:16, 10:17, 10:18 or 10:19",
  ]
}
