import ../rules/cast { Who }
import ../rules/inn { Room }

// What really happens in each slight: who does it and where, and a phrase by which to know its
// jeer, its charge and its apology. A line can be reworded, so long as it keeps its phrase.
data Story { culprit: Who, room: Room, jeer: Text, charge: Text, apology: Text }

fn story_of(slight: Slight) -> Story {
  (culprit, room, jeer, charge, apology) = script(slight)
  Story { culprit, room, jeer, charge, apology }
}

table script(slight: Slight) -> (Who, Room, Str, Str, Str) {
  :drain           => (:innkeeper, :hall, "drain", "drain", "drain")
  :chair_rent      => (:innkeeper, :hall, "chair's extra", "rent", "chair")
  :your_sort       => (:innkeeper, :hall, "your sort", "your sort", "Your sort")
  :spoons          => (:innkeeper, :hall, "spoon thief", "spoons", "spoon")
  :flogging        => (:innkeeper, :hall, "flog", "flog", "flog")
  :horse           => (:innkeeper, :parlor, "horse", "horse", "horse")
  :sniff           => (:landlady, :hall, "died", "dead", "lavender")
  :elbows          => (:landlady, :hall, "Elbows", "below a table", "Elbows")
  :mother          => (:landlady, :hall, "goat", "goat", "goat")
  :pigsty          => (:landlady, :hall, "pig", "pig", "pig")
  :eyesore         => (:landlady, :gallery, "round it", "“it”", "view")
  :bed             => (:landlady, :bedchamber, "poodle", "poodle", "poodle")
  :dishwater       => (:cook, :kitchen, "Dishwater", "dishwater", "stock")
  :dog_first       => (:cook, :kitchen, "dog", "dog", "dog")
  :sock            => (:cook, :kitchen, "sock", "sock", "that sock")
  :ladle           => (:cook, :hall, "ladle", "ladle", "poor head")
  :palate          => (:cook, :hall, "face", "face", "face")
  :turnip          => (:cook, :hall, "turnip", "turnip", "turnip")
  :not_my_table    => (:barmaid, :hall, "Not my table", "not her table", "table")
  :thumb           => (:barmaid, :hall, "thumb", "thumb", "thumb")
  :grandpa         => (:barmaid, :hall, "Grandpa", "Grandpa", "thirty")
  :lap             => (:barmaid, :hall, "lap", "lap", "lap")
  :dregs           => (:barmaid, :kitchen, "dregs", "dregs", "wine")
  :soup_given_away => (:barmaid, :parlor, "my lord", "duke", "my lord")
  :mop             => (:potboy, :hall, "mop", "Mopped", "dry socks")
  :beard           => (:potboy, :hall, "tug", "Tugged", "comb")
  :bread           => (:potboy, :hall, "bread", "bread", "loaf")
  :pea             => (:potboy, :gallery, "hit the nose", "pea", "peashooter")
  :nose            => (:potboy, :hall, "a cold", "nose", "sponge")
  :spit_polish     => (:potboy, :kitchen, "spit", "Spat", "soap")
  :ballad          => (:minstrel, :hall, "smelly", "smell", "fragrant")
  :hush_money      => (:minstrel, :hall, "I'll stop", "stop playing", "silence")
  :rhyme           => (:minstrel, :hall, "wreck", "wreck", "respect")
  :ear             => (:minstrel, :hall, "an ear", "royal ear", "injured ear")
  :king_song       => (:minstrel, :gallery, "in a hat", "in a hat", "in a hat")
  :impression      => (:minstrel, :parlor, "Who am I?", "impression", "impression")
  :rug             => (:maid, :gallery, "rug", "rug", "speck")
  :chamber_pot     => (:maid, :gallery, "below", "chamber pot", "below")
  :dusted          => (:maid, :hall, "furniture", "Dusted", "sideboard")
  :laundry         => (:maid, :hall, "heap of rags", "laundry", "cloak")
  :fleas           => (:maid, :hall, "fleas", "fleas", "fleas")
  :luggage         => (:maid, :loft, "bag", "luggage", "bag")
}

test "each slight is done by the person, and in the room, that its words are written for" {
  slight = each(Slight.all)
  expect (slight.owner, slight.room) == (story_of(slight).culprit, story_of(slight).room)
}

test "each slight's jeer, charge and apology tell of that slight, and of no other" {
  slight = each(Slight.all)
  story = story_of(slight)
  expect Slight.all.filter(other => jeer(other).contains(story.jeer)) == [slight]
  expect Slight.all.filter(other => charge(other).contains(story.charge)) == [slight]
  expect Slight.all.filter(other => apology(other).contains(story.apology)) == [slight]
}

// If a charge is given a new verb, check its participle and add it here.
test "a slight that never happened is told with its verb's participle" {
  participles = [
    "addressed", "asked", "blown", "called", "charged", "declared", "done", "dusted", "eaten",
    "emptied", "feared", "filled", "found", "given", "let", "made", "mistaken", "mopped", "moved",
    "offered", "poured", "ranked", "referred", "searched", "served", "set", "shaken", "shot",
    "sold", "spat", "struck", "sung", "thickened", "thrown", "told", "tugged", "tuned", "valued",
  ]

  slight = each(Slight.all)
  rest = charge(slight).cut(' ').1 else ""
  expect participles.any(verb => supposed_charge(slight) == "Would have {verb} {rest}")
}

// This can happen at any hour, long after the King has sat down.
expect charge(:drain) == "Moved the King next to the drain"
