test "a caption's heading names the right person and their job" {
  expect Who.all.map(who => "{who.name}: {who.title}, {who.job}") == [
    "innkeeper: Mr. Grubb, innkeeper",
    "landlady: Mrs. Grubb, landlady",
    "cook: Big Bertha, cook",
    "barmaid: Nell, barmaid",
    "potboy: Wat, potboy",
    "minstrel: Orlando, minstrel",
    "maid: Dot, chambermaid",
  ]
}
