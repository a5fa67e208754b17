// Each slight has three lines: what's said, how it's captioned, and how it's taken back.
import ../rules/slights { Slight }

pub table jeer(slight: Slight) -> Str {
  :drain           => "You'll sit by the drain and like it."
  :chair_rent      => "The chair's extra. So is the floor."
  :your_sort       => "We don't usually serve your sort."
  :spoons          => "Turn out your pockets, spoon thief."
  :flogging        => "I know the King. He'd have you flogged."
  :horse           => "That tramp's horse? Yours for a shilling."
  :sniff           => "Has something died? Oh. It's you."
  :elbows          => "Elbows off. That table is worth more than you."
  :mother          => "Was your mother a goat, or just unlucky?"
  :pigsty          => "You may sleep with the pig, if he agrees."
  :eyesore         => "Can't someone put a screen round it?"
  :bed             => "The tramp's bed? Your poodle may have it."
  :dishwater       => "Dishwater will do for the beggar."
  :dog_first       => "Let the dog have first go at his bowl."
  :sock            => "His soup wants body. Pass me that sock."
  :ladle           => "Complain, would you? Have some ladle!"
  :palate          => "Soup is wasted on a face like that."
  :turnip          => "I've peeled nobler turnips than you."
  :not_my_table    => "Not my table. Not anyone's, really."
  :thumb           => "Here's your soup. The thumb is free."
  :grandpa         => "Keep your beard on, Grandpa."
  :lap             => "Whoops. Well, it's warmer in your lap."
  :dregs           => "These dregs will do for old Rags."
  :soup_given_away => "Have the beggar's soup, my lord."
  :mop             => "Feet up or I mop them. Too slow!"
  :beard           => "Is it real? Let's give it a tug."
  :bread           => "You weren't eating that bread, were you?"
  :pea             => "Ten points if I hit the nose!"
  :nose            => "Lend us your cloak. I've got a cold."
  :spit_polish     => "A bit of spit will shine his spoon."
  :ballad          => "Oh, there once was a smelly old man…"
  :hush_money      => "A penny, and I'll stop. Tuppence now."
  :rhyme           => "What rhymes with “flea-bitten wreck”?"
  :ear             => "Hold still. I tune best beside an ear."
  :king_song       => "Oh, the King is a pudding in a hat…"
  :impression      => "Who am I? “Soooup! Where's my soooup?”"
  :rug             => "This rug needs a good shake."
  :chamber_pot     => "Look out below! Or don't."
  :dusted          => "Oh! I took you for furniture."
  :laundry         => "Who left this heap of rags on a chair?"
  :fleas           => "Don't give our fleas anything."
  :luggage         => "Whose tatty bag? Out the window it goes."
}

pub table charge(slight: Slight) -> Str {
  :drain           => "Moved the King next to the drain"
  :chair_rent      => "Charged the King rent for his chair"
  :your_sort       => "Called the King “your sort”"
  :spoons          => "Searched the King for stolen spoons"
  :flogging        => "Told the King that the King would flog him"
  :horse           => "Sold the King's horse for a shilling"
  :sniff           => "Mistook the King for something dead"
  :elbows          => "Valued the King below a table"
  :mother          => "Asked if the Queen Mother was a goat"
  :pigsty          => "Offered the King half a pigsty"
  :eyesore         => "Referred to the King as “it”"
  :bed             => "Gave the King's bed to a poodle"
  :dishwater       => "Made the King's soup from dishwater"
  :dog_first       => "Let the dog taste the King's soup"
  :sock            => "Thickened the King's soup with a sock"
  :ladle           => "Struck the King with a ladle"
  :palate          => "Found the King's face unworthy of soup"
  :turnip          => "Ranked the King below a turnip"
  :not_my_table    => "Declared the King not her table"
  :thumb           => "Served the King a thumb in his soup"
  :grandpa         => "Addressed the King as “Grandpa”"
  :lap             => "Poured soup into the royal lap"
  :dregs           => "Filled the King's mug with dregs"
  :soup_given_away => "Gave the King's soup to a mere duke"
  :mop             => "Mopped the royal feet"
  :beard           => "Tugged the royal beard"
  :bread           => "Ate the King's bread"
  :pea             => "Shot the King with a pea"
  :nose            => "Blew his nose on the King"
  :spit_polish     => "Spat on the King's spoon"
  :ballad          => "Set the King's smell to music"
  :hush_money      => "Charged the King to stop playing"
  :rhyme           => "Called the King a flea-bitten wreck"
  :ear             => "Tuned a lute in the royal ear"
  :king_song       => "Sang that the King is a pudding in a hat"
  :impression      => "Did an impression of the King"
  :rug             => "Shook a rug out over the King"
  :chamber_pot     => "Emptied a chamber pot on the King"
  :dusted          => "Dusted the King"
  :laundry         => "Mistook the King for laundry"
  :fleas           => "Feared that the King would infect the fleas"
  :luggage         => "Threw the King's luggage out of a window"
}

// The charge for a slight that the evening never came to. Every charge begins with its verb.
pub fn supposed_charge(slight: Slight) -> Text {
  (verb, some(rest)) = charge(slight).cut(' ') else panic("a charge has several words")
  "Would have {participle(verb.lower_ascii())} {rest}"
}

table participle(verb: Str) -> Str {
  "ate"     => "eaten"
  "blew"    => "blown"
  "did"     => "done"
  "gave"    => "given"
  "mistook" => "mistaken"
  "sang"    => "sung"
  "shook"   => "shaken"
  "threw"   => "thrown"
  else      => verb
}

pub table apology(slight: Slight) -> Str {
  :drain           => "I'll have the drain moved at once!"
  :chair_rent      => "The chair is on the house!"
  :your_sort       => "Your sort is my favorite sort!"
  :spoons          => "Do keep a spoon. Keep them all!"
  :flogging        => "I may have overstated the flogging."
  :horse           => "I must buy that horse back. Any price!"
  :sniff           => "Is that lavender? It suits you so."
  :elbows          => "Elbows wherever you please, sir!"
  :mother          => "The goat is a very noble animal."
  :pigsty          => "I shall sleep with the pig myself."
  :eyesore         => "What a fine view one has from here!"
  :bed             => "Out of that bed, you horrid poodle!"
  :dishwater       => "Fresh stock! Where's the saffron?"
  :dog_first       => "Bad dog! A clean bowl, quickly!"
  :sock            => "Get that sock out of the pot!"
  :ladle           => "A cold steak for that poor head?"
  :palate          => "Such a face deserves seconds."
  :turnip          => "No turnip could compare, sir."
  :not_my_table    => "This is my only table now."
  :thumb           => "A new bowl, sir. No thumbs at all."
  :grandpa         => "You don't look a day over thirty!"
  :lap             => "A hot towel for the lap, sir?"
  :dregs           => "Where do we keep the good wine?"
  :soup_given_away => "Give that soup back, my lord."
  :mop             => "I've brought you dry socks, sir."
  :beard           => "Shall I comb it back, sir?"
  :bread           => "I got you a whole loaf, sir."
  :pea             => "I've snapped my peashooter, sir!"
  :nose            => "I'll sponge that off, sir."
  :spit_polish     => "Soap! We must own some soap!"
  :ballad          => "Oh, there once was a fragrant young man…"
  :hush_money      => "Your pennies back, and total silence."
  :rhyme           => "I meant “man we respect”!"
  :ear             => "A lullaby for the injured ear?"
  :king_song       => "Oh, the King is a lion in a hat…"
  :impression      => "That was an impression of myself."
  :rug             => "I'll brush off every speck, sir!"
  :chamber_pot     => "Rose petals below! So sorry!"
  :dusted          => "You're nothing like a sideboard."
  :laundry         => "Such a well-cut cloak, close up."
  :fleas           => "Our fleas would be honored, sir."
  :luggage         => "I've fished the bag out of the pond!"
}
