# The King Orders Soup

You are a king in a shabby cloak, at an inn with dreadful service. Seven staff fawn on the rich guests and pile
up slights against you. Throw off your cloak when the most offenders can see, and enjoy the tableau, captioned
with what each of them did. But don't wait too long, because they gossip, and whoever guesses who you are starts
making amends.

The game is a web page of HTML and SVG, written in Stet. To start it, you need Node 22.15 or later:

    stet run --watch

## A first evening

1. With that command running, open http://127.0.0.1:8080/?evening=1 and press "Ask for a table". The clock
   starts at 7:00, and an hour on it takes 24 seconds.
2. Watch the slights pile up. Each person's card shows what they're worth, and the cloak's button shows what you
   would score now.
3. When the clock shows 8:00, 8:01 or 8:02, press **1** to order soup. People come to stare.
4. When it shows 8:20, press **Space** to throw off the cloak. You have until 8:23.

If you pressed it at 8:20, and haven't played before, the plaque under the picture says:

    Osric the Not Amused
    At 8:20 the cloak came off before 6 of the 7 staff, 2 of them mid-insult.
    310 your best yet!

Big Bertha pays 105 and Orlando 55, both caught mid-insult. Nell pays 50, Wat 40, and Dot and Mr. Grubb 30 each.
Mrs. Grubb is safe in the bedchamber, and pays nothing. The chart shows that waiting could have scored 480, and
"Show me" shows how that would have looked.

## How to play

Space throws off the cloak, unless you've gone to another button by keyboard. The keys 1, 2 and 3 try the three
ploys, and P pauses. There's a button for everything too. A click counts even if its button's words change while
the mouse is down, and you can slide off the button to call it off.

The rules follow, by subject. Those listed after "It's proved" hold for every evening, whatever the player
does. Take the others as only tested.

### Scoring

Each slight is worth 10 to 30 points, and one behind the King's back, such as a sock in the soup, counts like
any other. It stands until its culprit makes amends for it. It's proved that:

- Each slight belongs to one person, and scores at most once, only if they see the reveal.
- Somebody in the bright hall or the gallery scores exactly their slights that still stand, plus a flat 25 if
  they're caught mid-insult. Anybody else scores nothing.
- The score is the sum of the captions' points, and is what was at stake at that moment.

### The clock

An evening lasts two minutes, and moves on in ticks of a tenth of a second. No move counts in the first four
ticks, while you take your seat. At midnight it's too late, and you score nothing. If the device stalls, the
clock doesn't make up the lost time. The cloak can come off during a pause, so you may pause over and over to
find the peak. It's proved that:

- No time passes before you sit down or during a pause, and only the clock moves time on.
- An evening that's under way can't be swapped for another.
- Only a move's own key or button tries a ploy or throws off the cloak.

### Clues and gossip

You let five clues slip by accident. Those are noticed in the hall alone, and not even from the gallery. Any
clue can be noticed until it's two and a half seconds old, and at that instant it has faded. The staff pass
clues on by gossip. Whoever has guessed makes amends for one slight after another.

Each person has one speech bubble, and a jeer, an apology or a gasp comes before a whisper. So about one rumor
in ten has no "Psst!" as it's told, though the cards still count it. It's proved that:

- Staff change their behavior only because of clues. At each tick, a person either does what they'd have done
  alone in the inn, or learns one new clue and reacts only to that. The hour makes no difference to them.
- A person learns a clue only by being in its range while the King gives it, or from somebody in the same room
  who knew it first. Whoever is in range of a new clue notices one.
- A person guesses exactly when they know enough clues. They then commit no more slights, and nobody else makes
  amends.

### Ploys and their forecasts

You can order soup, hum the anthem or drop a coin. Each ploy works once, and brings whoever hears of it to look
at you, unless they've guessed. All three are heard in the hall. The soup also carries to the kitchen, the coin
to the parlor, and the anthem to every room upstairs. After a ploy the King rests for three seconds, and the
unused ones say "In a moment".

A ploy's button forecasts what would happen if you pressed it now and did nothing more. "N would hear" counts
those who would learn of it before it fades, by noticing it or by being told. "M would guess!" counts those who
would also have guessed before then, whichever clue came last. A forecast looks no further than that, or than
closing. It's proved that:

- A ploy does nothing but give a clue, and only somebody who knows of a ploy comes to stare.
- A forecast is given exactly when its ploy can be tried, and counts nobody who has guessed already. Everyone
  who "would guess" is among those who "would hear".

### The tableau

The last picture has every witness inside its frame and in front of the walls, and nothing covers the King,
whether or not the cloak came off. People shuffle apart for it, and if more than four are on one side of the
hall, those nearest the King cross to the other. Those in the gallery stay behind its rail. Every bubble is
whole, since the frame grows taller if one needs the room, and people outside the frame have none.

A caption strikes out each slight that amends were made for. People who missed the reveal get a dimmed caption.
A chart shows what every other moment would have scored, with the same ploys. All of the ending's buttons are
disabled for its first second. It's proved that:

- After the reveal or closing, nothing changes that evening.
- The captions list only what happened. Everyone starts with a clean record. A slight, or the amends for it,
  goes on the record only as they begin it, in that slight's own room, and amends come after the slight.
- Each person has one caption, which lists that record, and puts a guess down only to clues that they learned.

### The chance that you missed

Every ending opens on your own moment. Where the chart's words name a chance that you missed, "Show me" is
beside them. There's none if your own moment was as good, or if no moment of a grudge would have earned a seal.
It puts that very moment in place of your own picture, with your ploys up to then, and the cards follow the
picture. The plaque is then headed "Your best chance", and gives that moment's time, witnesses and score. It
names any seal in words, with no stamp, and never says "your best yet". The clock, the chart, the ruling, the
hint and the other buttons stay with your own ending.

"Back to my moment", on that plaque, brings back your own ending, and needs no wait. You can go to and fro as
often as you like, by keyboard too, and "Show me" stays while the chance is up. Any press of either button
brings the picture into sight and puts the focus on the plaque. For a second afterward, "Next grudge", "Another
evening", "Replay this one" and "Grudges" are dimmed and take no tap or click, so that a second tap can't leave
the ending. Keys still work.

A slight, amends or guess from after the very tick of your reveal says "would have" on its card, as does the
room that somebody would then have been safe in. So do the reveal on the plaque and being caught mid-insult, in
an earlier chance too. A slight that happened is still struck out if amends would have been made for it. It's
proved that:

- Whichever picture is up, a slight, amends or guess counts as fact only if it's on the record of the evening
  that you played, so nothing after your reveal does. In your own ending, they all do.
- The chart gives each moment before closing the points and the seal of a replay in which the cloak comes off
  then, and that replay's cards add up to those points. It replays the same evening or grudge, with no ploy that
  you hadn't tried by then.

### Grudges

A grudge is a set evening, with a demand that the reveal must meet.

| No. | Name | Evening | Ploys | Closes | Demand | Gold |
|-|-|-|-|-|-|-|
| 1 | The horse | 4 | all | midnight | Mr. Grubb sees the crown, having sold the horse and not made amends for it. | 650 |
| 2 | Soup, at once | 164 | soup | 8:30 | At least six see the crown, including Big Bertha. | 400 |
| 3 | Red-handed | 136 | anthem | midnight | At least four are caught mid-insult. | 600 |
| 4 | Spare the boy | 144 | coin | 10:00 | Wat misses the crown, and everyone else sees it. | 425 |
| 5 | None the wiser | 28 | all | midnight | At least 450 points, and nobody anywhere has guessed. | 650 |
| 6 | Too late for sorry | 33 | all | midnight | At least five witnesses have guessed, and nobody anywhere has made amends. | 550 |
| 7 | Full house | 199 | all | midnight | All seven see the crown, each with at least four slights standing. | 675 |

"Grudges", on the welcome and every ending, lists them with their terms and your seals, and offers an ordinary
evening too. The terms give midnight as 12:00. Choosing a grudge shows its terms and waits for "Ask for a
table".

In a grudge, closing time takes midnight's place in every rule and all the words, at the same pace. A barred
ploy says "Not tonight". The demand stays in sight, and the cloak's button says which wax seal it would earn
now. The red and the gold seal differ in shape and emblem too. An ending with no seal says each part of the
demand that failed. The score and the best score work as usual. The chart marks the moments that would have
earned a seal with the same ploys, or says that there are none. Its best chance is the highest-scoring of those,
and the earliest on a tie.

An ending that's short of gold offers a hint, even if an earlier one earned gold. It's hidden until it's asked
for. It says that no ploy is needed, or names one ploy to try alone, and each of at least three minutes in which
to try it, as in "9:46, 9:47 or 9:48". Following it, anywhere in that stretch, leaves an unbroken second in
which the cloak earns gold. It's proved that:

- A seal is earned exactly when the reveal meets its grudge's demand. It's gold exactly when the score also
  reaches the gold mark, and otherwise red. An ordinary evening earns none, and nor does a cloak that stays on.
- Until closing, a grudge plays as its ordinary evening does, given the same allowed moves, and it never runs
  past closing. A barred ploy changes nothing, and doesn't even end a pause.

### Going on, and what's saved

Evenings run from 1 to 9999, and an address such as `?evening=3` always gives the same one. `?grudge=2` opens
that grudge, and wins over `evening`, but any value other than 1 to 7 is ignored. "Replay this one" and the
copied link keep the evening or the grudge. "Another evening" is always an ordinary one. After a grudge, "Next
grudge" opens the next, or with none left the ending congratulates you.

The browser keeps your best score and each grudge's best seal, and if it refuses to save, the page says so. A
replay counts, even after the chart has shown the best moment. A reload loses only the evening or its tableau.
It's proved that:

- The next grudge is the next without a seal, wrapping round, even to the one just played. There's none only
  when all seven have one.
- A score or a seal is recorded only straight after you throw off the cloak, so looking at a missed chance earns
  nothing.
- Recording an evening keeps the higher score, gives that grudge the better seal, and leaves the other grudges
  alone. Switching the sound leaves the best score alone.

### On a phone

These sizes are for Liberation Serif at the browser's usual text size, and Known limits has the exceptions.

During an evening, in any window from 320 wide up, the ploys and the cloak's button keep their places and sizes
unless you scroll, resize or turn it. Either way up, a phone shows the hall and the gallery with their bubbles
whole, and the other rooms may need a swipe. A crowd's bubbles grow narrower and taller to stay in sight. A
grudge's demand and its seal push nothing else off the screen. Turning the phone loses nothing, and scrolls back
to the King.

In a window that's wider than it is tall, from 568 by 320 up, "Ask for a table" is in sight when the page opens.
During an evening, so are the clock, Pause, the hall and the gallery, the ploys with their forecasts, the
cloak's button with its stakes, and any demand, and none covers another. The bubbles' lettering is at least 8.8
pixels, and the four buttons are at least 44 high. Where that doesn't fit with the buttons under the inn, they
go in a column beside it. The title then goes, and the news and the cards are below.

## Known limits

- Stet's pages are experimental. This one has only been tried in Chromium, and phones were only emulated.
- With forced colors, as in a high-contrast theme, every card's clue pips look empty, the clock's bar is
  invisible, and the chart's key loses three of its marks.
- A slow second tap on the button that closes a dialog presses whatever is beneath it, which can be a ploy.
- In the last picture, a crowd's arms and props can overlap a neighbor. On a phone, the bubbles of five or more
  in the hall can reach over the gallery's rail.
- On an upright phone, "Paused. Carry on" can cover a bubble in the gallery.
- At 320 wide, "would guess!" hangs out of the ploys' buttons. On a short upright phone, such as 375 by 553, the
  forecasts are below the screen. A phone's edge can cut off a name plate's points, which are on the card too.
- Upright tablets get no close-up, so just above 640 wide the bubbles' lettering is only about 7 pixels. In an
  upright window from 641 to 768 wide, the welcome says to swipe the inn, though all of it is in sight.
- The sizes above leave no room for a scroll bar. Where one takes up room, a few short windows, such as 1024 by
  510, cut "Ask for a table" in half, and at about 1066 wide, "would guess!" can hang out of a ploy's button.
- The page brings no font of its own. With a wide one, such as DejaVu Serif, or with larger text, words can hang
  out of the buttons or be covered by them, and a best score from another tab can move them. Larger text can
  also put "Ask for a table" below the window.
- Keys go by what they type. On a French keyboard, 1, 2 and 3 need Shift, and on a Russian one P doesn't pause.
- An evening outside 1 to 9999 gives a random one, without a word. The address doesn't follow "Next grudge" or
  the list, so a reload opens whatever it named before.
- Storage is the browser's, so a player can edit the best score or the seals. If two tabs save within a few
  milliseconds, one save may be lost.

## What's proved, and what's only tested

The proved lists above cover the scoring, fair play, the spread of clues, the record behind the captions, the
seals and the saves. No rule is left to a check at run time. But the proofs are about slights, clues and rooms,
and not the words for them or what the page draws. They take as given whose each slight is, its room and its
points, how many clues each person needs, which room a place is in, and which evening each grudge is.

The proofs of fair play and of recording cover each move and each change to a save, and which part of the page
may make it. They rely on Stet's experimental model of a page. They wouldn't stop new code from going round
those moves, as by putting back an older copy of the evening or the save.

The rest is only tested, and these are the parts that matter most:

- Tests show that things do happen: the staff move and commit slights, each accident happens once, clues get
  passed on, a ploy brings people to look, someone who guesses makes amends for everything, moves are allowed,
  and what gets saved is the reveal's own score and seal.
- The page's captions, scores and forecasts, and each "would have", are compared with an onlooker's notes, for
  generated short evenings and for seven that between them show every slight and clue. Each slight's words are
  checked against its story. The chart, the plates, the bubbles and a grudge's words are read back for chosen
  evenings only, as is that "Show me" opens the moment that the chart names.
- For generated evenings, a forecast is compared with those whom the ploy then reaches, and a replay with the
  evening as it was played, so that it has all your ploys and all that happened counts as fact.
- Every hint is followed at every tick of its stretch, so no case is left out.
- Tests press the keys and buttons, with slow clicks, second taps, Tab, pauses and two tabs at once. That a
  move's code runs only when its key or button is pressed rests on them.
- Where people and bubbles stand is checked at every moment of generated evenings. Chromium measures chosen
  endings, that the four buttons hold still, and both sides of each change to a landscape window's layout.
- The wait after a late timer is tested apart from the page, and the clock's real pace was timed by hand.

The drawings were checked by eye. The tunes play in tests without an error. A check by hand found that they
don't clip and that the switch silences them, but nobody has listened to them.

## The code

`stet test` runs the tests, which need Chromium, and `stet prove` proves the claims. `stet release` writes the
site to site/dist. The code is in site/src:

- rules/ is the game, with its claims, and has no vars or views. Start at evening.stet. The grudges' terms are
  in grudges.stet, and their demands in seals.stet. If the staff are retuned, hints.stet needs new stretches.
- words/ has what everyone says. Its account.stet tells each event as fact or as "would have", as
  rules/facts.stet decides.
- art/ draws the inn, and its layout.stet has the picture's sizes.
- ui/ has the stage, the controls and the ending. There, keys.stet says who gets Space, guards.stet has the
  ending's one-second guards, and screen.stet says which windows get which layout.
- game.stet and saved.stet hold the page's state. The seals are saved under a key of their own, so that a tab
  that's still running the game from before the grudges can't drop them. app.stet puts the page together, and
  has the claims about its handlers and tasks.

Tests lie beside what they test, and share the helpers in playing.tests and rules/helpers.tests. Spec functions,
the onlooker, and the figures and words that a check writes out again may look like copies of the code. Keep
them apart from it, or one slip would change both.

The page uses Stet's look, icons, dialog and shortcuts. It leaves out extra/data_table, because the staff's
cards, the captions and the seven grudges aren't rows to sort or filter. It leaves out tooltips, because what a
button does is written on it, where a finger can see it too.
