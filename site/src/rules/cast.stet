// The staff of the inn.
import ./inn { Room }

// `wits` is how many clues it takes them to guess, and `stride` is how far they walk in a tick.
pub table Who | title: Str   | job: Str      | haunt: Room | wits: Int | stride: u8 {
  innkeeper   | "Mr. Grubb"  | "innkeeper"   | :parlor     | 5         | 11
  landlady    | "Mrs. Grubb" | "landlady"    | :bedchamber | 3         | 12
  cook        | "Big Bertha" | "cook"        | :kitchen    | 5         | 10
  barmaid     | "Nell"       | "barmaid"     | :parlor     | 4         | 14
  potboy      | "Wat"        | "potboy"      | :kitchen    | 5         | 16
  minstrel    | "Orlando"    | "minstrel"    | :bedchamber | 4         | 12
  maid        | "Dot"        | "chambermaid" | :loft       | 4         | 14
}

// Nobody guesses without a clue.
claim every who: Who { who.wits >= 1 }
