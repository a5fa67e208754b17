import ./news

// A phrase by which to know each clue, as the King gives it, as it's whispered and as it's named.
table telltales(clue: Clue) -> (Str, Str, Str) {
  :soup     => ("We desire", "“we.”", "“we”")
  :coin     => ("coin", "money", "coin")
  :anthem   => ("God save", "God save", "anthem")
  :ring     => ("ring", "ring", "ring")
  :ermine   => ("ermine", "ermine", "ermine")
  :clink    => ("hood", "hood", "hood")
  :wave     => ("wave", "wave", "wave")
  :portrait => ("portrait", "portrait", "portrait")
}

test "each clue's giveaway, rumor and name tell of that clue, and of no other" {
  clue = each(Clue.all)
  (given, whispered, named) = telltales(clue)
  expect Clue.all.filter(other => giveaway(other).contains(given)) == [clue]
  expect Clue.all.filter(other => rumor(other).contains(whispered)) == [clue]
  expect Clue.all.filter(other => news.clue_name(other).contains(named)) == [clue]
}
