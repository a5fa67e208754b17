# The King Orders Soup

You are a king in a shabby cloak, at an inn with dreadful service. Seven staff fawn on the rich
guests and pile up slights against you. Throw off your cloak when the most offenders can see, and
enjoy the tableau, captioned with what each of them did. An evening lasts two minutes. Seven of them are
grudges, each with a demand to meet.

It's a web page of HTML and SVG, written in Stet. Stet's pages are experimental, and this one has
only been tried in Chromium.

    stet run --watch    # serves it at http://127.0.0.1:8080
    stet test           # needs Node 22.15 or later, and Chromium
    stet prove
    stet release        # writes the site to site/dist

## How to play

- **Space** throws off the cloak, unless you've gone to another button by keyboard. Only people in the
  bright hall and gallery see the crown. Each of their slights scores 10 to 30, and each person caught
  mid-insult adds 25.
- **1, 2 and 3** are ploys: order soup, hum the anthem, drop a coin. Each works once, and brings
  whoever hears of it to look at you, unless they've guessed. But each is also a clue. All three are
  heard in the hall. The soup also carries to the kitchen, the coin to the parlor, and the anthem to
  every room upstairs.
- A ploy's button forecasts what would happen if you pressed it now and did nothing more. "N would
  hear" counts those who haven't guessed yet and would learn of it while it lasts, by noticing it or
  by being told. "M would guess!" counts those of them who would have guessed by the time it fades,
  whichever clue came last. It looks no further than that, or than closing. While the King rests for
  three seconds after a ploy, the unused ones say "In a moment".
- You let five more clues slip by accident. Those are noticed in the hall alone, and not even from
  the gallery. Any clue can be noticed for two and a half seconds.
- The staff pass clues on by gossip, to others in the same room. Whoever collects enough of them
  guesses, stops being rude, and makes amends for one slight after another.
- **P** pauses. There's a button for everything too. At midnight it's too late, and you score nothing.
  If the device stalls, the clock doesn't make up the lost time.
- A click counts even if its button's words change while the mouse is down. Slide off to call it off.

The last picture has every witness inside its frame and in front of the walls, and nothing covers the
King in either ending. People shuffle apart for it, and if more than four are on one side of the hall,
those nearest the King cross to the other. In a crowd, arms and props can still overlap a neighbor. Those
in the gallery stay behind its rail. Every bubble in it is whole: the frame grows taller if one needs
the room, and people outside the frame have none.

Afterward a chart shows what every other moment would have scored, with the same ploys. Evenings run
from 1 to 9999, and an address such as `?evening=3` always gives the same one. The browser keeps your
best score.

## The chance that you missed

Where the chart's words name a chance that you missed, "Show me" is beside them. Like the other buttons,
it waits a second. There's none if no moment would have scored more, or none would have earned a seal.

- It shows the cloak coming off at that very moment, with your ploys up to then, in place of your own
  picture, and brings it into sight. The cards follow the picture.
- The plaque is then headed "Your best chance", and gives that moment's time, witnesses and score. In a
  grudge it names the seal in words, with no stamp. It never says "your best yet".
- "Back to my moment", on that plaque, brings back your own ending. You can go to and fro as often as you
  like, by keyboard too. Every ending opens on your own moment.
- Only what happened in the evening as you played it is told as fact. A slight, amends or guess from after
  the very tick of your reveal says "would have" on its card, as does the room that somebody would then have
  been safe in. So do the reveal on the plaque and being caught mid-insult, in an earlier chance too.
- For a second after either button is pressed, "Next grudge", "Another evening", "Replay this one" and
  "Grudges" are dimmed and take no tap or click, so a second tap can't leave the ending. Keys still work.
- The clock, the chart, the ruling, the hint and the other buttons stay with your own ending.
- The chance scores exactly what the chart said, and its cards add up to that. Looking earns nothing.

## Grudges

A grudge is a set evening, with a demand that the reveal must meet.

| No. | Name | Evening | Ploys | Closes | Demand | Gold |
|-|-|-|-|-|-|-|
| 1 | The horse | 4 | all | midnight | Mr. Grubb sees the crown, having sold the horse and not made amends for it. | 650 |
| 2 | Soup, at once | 164 | soup | 8:30 | At least six see the crown, including Big Bertha. | 400 |
| 3 | Red-handed | 136 | anthem | midnight | At least four are caught mid-insult. | 600 |
| 4 | Spare the boy | 144 | coin | 10:00 | Wat misses the crown, and everyone else sees it. | 425 |
| 5 | None the wiser | 28 | all | midnight | At least 450 points, and nobody anywhere has guessed. | 650 |
| 6 | Too late for sorry | 33 | all | midnight | At least five witnesses have guessed, and nobody anywhere has made amends. | 550 |
| 7 | Full house | 199 | all | midnight | All seven see the crown, each with at least four slights standing. | 675 |

- **Choosing.** "Grudges", on the welcome and every ending, lists them with their terms and your seals,
  and offers an ordinary evening too. Choosing one shows its terms and waits for "Ask for a table".
  `?grudge=2` opens that grudge, and wins over `evening`. Any value but 1 to 7 is ignored.
- **Playing.** Until closing, a grudge plays exactly as its ordinary evening does. Closing time takes
  midnight's place in every rule and all the words, at the same pace. A barred ploy says "Not tonight",
  and its key does nothing, even during a pause. The demand stays in sight, and the cloak's button says
  which seal it would earn now. Neither pushes anything else off a phone's screen.
- **Seals.** Meeting the demand earns a red wax seal, or a gold one if the score also reaches the gold
  mark. They differ in shape and emblem too. Otherwise the ending says each part that failed. The score
  and the best score work as usual. The browser keeps each grudge's best seal. Ordinary evenings earn none.
- **The chart** marks the moments that would have earned a seal with the same ploys. Its best chance is
  the highest-scoring of those, and the earliest on a tie. If there are none, it says so.
- **The hint.** An ending that's short of gold offers one, hidden until it's asked for. It names one ploy
  and at least three minutes on the clock, or says that none is needed. Following it, anywhere in that
  stretch, leaves an unbroken second in which the cloak earns gold.
- **Going on.** "Replay this one" and the copied link keep the grudge. "Next grudge" opens the next
  without a seal, wrapping round. With none left, the ending congratulates you.

## On a phone

These sizes are for Liberation Serif at the browser's usual text size. The exceptions are under Known limits.

During an evening, in any window from 320 wide up, the ploys and the cloak's button keep their places and
sizes unless you scroll, resize or turn it.

During an evening, an upright phone shows the hall and the gallery with their bubbles whole, as a sideways
one does, unless it's paused. The other rooms need a swipe.

In a window that's wider than it is tall, from 568 by 320 up, with no scroll bar that takes up room, "Ask
for a table" is in sight when the page opens. During an evening, so are the clock, Pause, the hall and the
gallery with their bubbles, the ploys with their forecasts, the cloak's button with its stakes, and any
demand, and none covers another. The bubbles' lettering is at least 8.8 pixels, and those four buttons are
at least 44 high.

Where that doesn't fit with the buttons under the inn, they go in a column beside it. The title goes,
the news and the cards are below, and the other rooms may need a swipe. A crowd's bubbles grow narrower
and taller to stay in sight, so with five or more in the hall they can reach over the gallery's rail.
Turning the phone loses nothing, and scrolls back to the King.

## Known limits

- **High contrast.** With forced colors, every card's clue pips look empty, the clock's bar is invisible,
  and the chart's key loses three of its marks.
- **A pause on an upright phone.** "Paused. Carry on" can cover a bubble in the gallery.
- **Scroll bars.** Where one takes up room, a few short windows, such as 1024 by 510, cut "Ask for a table"
  in half. At about 1066 wide, "would guess!" can hang out of a ploy's button.
- **Small phones.** At 320 wide, "would guess!" hangs out of the ploys' buttons. On a short upright phone,
  such as 375 by 553, the forecasts are below the screen. A phone's edge can cut off a name plate's points,
  which are on the card too.
- **Upright tablets** get no close-up, so just above 640 wide the bubbles' lettering is only about 7 pixels.
- **The swipe that isn't needed.** In an upright window from 641 to 768 wide, the welcome says to swipe the
  inn, though all of it is in sight.
- **Closing a dialog.** A slow second tap on the button that closes a dialog presses whatever is beneath it,
  which can be a ploy.
- **Fonts.** The page brings none of its own. With a wide one, such as DejaVu Serif, or with larger text,
  words can hang out of the buttons or be covered by them, and a best score from another tab can move them.
  Larger text can also put "Ask for a table" below the window.
- **Keyboards.** Keys go by what they type. On a French one, 1, 2 and 3 need Shift, and on a Russian one P
  doesn't pause.
- **Addresses.** An evening outside 1 to 9999 gives a random one, without a word. The address doesn't follow
  "Next grudge" or the list, so a reload opens whatever it named before.

## Where the brief was silent

- A slight scores nothing once amends are made for it. Its caption still lists it, struck out.
- The bonus for catching someone is a flat 25, since doubling the slight would score it twice.
- A slight behind the King's back, such as a sock in the soup, counts like any other.
- People who missed the reveal get a dimmed caption, with no points.
- A clue has faded once it's exactly two and a half seconds old, so a forecast leaves out what's told
  or guessed at that instant.
- The King can't summon anybody, since only clues may change what the staff do. So a ploy is just a
  loud clue.
- The cloak can come off during a pause, so a player may pause over and over to find the peak.
- A replay counts for the best score, even after the chart has shown the best moment.
- A rumor may go without a bubble. Each person has one, and a jeer, an apology or a gasp comes before
  a whisper, so about one rumor in ten has no "Psst!" as it's told. The cards still count it.
- A reload loses the evening or its tableau, and keeps the best score and the seals.
- A grudge's terms give midnight as 12:00, since the list can be open over a grudge that closes early.
- A hint names each minute of its stretch, as in "9:46, 9:47 or 9:48", and means that ploy alone. It's
  offered whenever this ending is short of gold, even if an earlier one earned it.
- If the grudge just played is the only one without a seal, "Next grudge" opens it again.
- "Another evening" is always an ordinary one, even after a grudge.
- A slight that happened is still struck out in a chance where amends would have been made for it.
- "Show me" stays while the chance is up, and pressing it again brings the picture back into sight. Either
  button puts the focus on the plaque, and "Back to my moment" doesn't wait a second.

## The rules that it keeps

### Proved

These hold for every evening, whatever the player does.

- **Each slight belongs to one person, and scores at most once, only if they see the reveal.** Somebody in
  the hall or the gallery scores exactly their slights that still stand, plus 25 if they're mid-insult.
  Anybody else scores nothing. The score is the sum of the captions' points, and is what was at stake
  at that moment.
- **Staff change their behavior only because of clues.** At each tick, a tenth of a second, a person either
  does what they'd have done alone in the inn, or learns one new clue and reacts only to that. The hour
  makes no difference to them, and a ploy does nothing but give a clue.
- **No clue comes from nowhere.** A person learns a clue only by being in its range while the King gives it,
  or from somebody in the same room who knew it first. Whoever is in range of a new clue notices one. Only
  somebody who knows of a ploy comes to stare.
- **A person guesses exactly when they know enough clues.** They then commit no more slights. Nobody else
  makes amends.
- **The captions list only what happened.** Everyone starts with a clean record. A slight, or the amends
  for it, goes on the record only as they begin it, in that slight's own room. Amends come after the slight.
  Each person has one caption, which lists that record, and puts a guess down only to clues that they learned.
  Whichever picture is up, a slight, amends or guess counts as fact only if it's on the record of the evening
  that you played, so nothing after your reveal does. In your own ending, they all do. That they all do in a
  chance, up to your reveal, and that the words say which is which, are only tested.
- **A forecast is given exactly when its ploy can be tried,** and counts nobody who has guessed already.
  Everyone who "would guess" is among those who "would hear". That those are the people who really would
  hear and guess is only tested.
- **The tableau is frozen.** After the reveal or closing, nothing changes that evening.
- **The page plays fair.** No time passes before you sit down or during a pause, and an evening that's under
  way can't be swapped for another. Only the clock moves time on. Only a move's own key or button tries a
  ploy or throws off the cloak.
- **A seal is earned exactly when the reveal meets its grudge's demand,** and is gold exactly when the
  score also reaches the gold mark. An ordinary evening earns none, and nor does a cloak that stays on.
- **Recording an evening never lowers the best score or a seal.** It keeps the higher score, gives that
  grudge the better seal, and leaves the other grudges alone. Switching the sound leaves the best score alone.
- **A score or a seal is recorded only straight after you throw off the cloak,** so looking at a missed
  chance earns nothing. That what's saved is that reveal's own score and seal is only tested.
- **The next grudge is the next without a seal,** wrapping round. There's none only when all seven have one.
- **Until closing, a grudge plays as its ordinary evening does,** given the same allowed moves. A barred
  ploy changes nothing, and doesn't even end a pause. No grudge runs past its closing time.
- **A missed chance scores what the chart said.** The chart gives each moment before closing the points and
  the seal of a replay in which the cloak comes off then, and that replay's cards add up to those points. It
  replays the same evening or grudge, with no ploy that you hadn't tried by then. That it has all those
  you had tried, and that "Show me" opens the moment that the chart names, are only tested.

### Where the proofs stop

- They're about slights, clues and rooms, and not the words for them or what the page draws.
- They take as given whose each slight is, its room and its points (10 to 30), how many clues each
  person needs, which room a place is in, and which evening each grudge is.
- The rules on fair play and on recording cover each move and each change to a save, and which part of the
  page may make it. They wouldn't stop new code from going round those, as by putting back an older copy
  of the evening or the save. That a key's or a button's code runs only when it's pressed is only tested.
  These rules also rely on Stet's experimental model of a page.
- Storage is the browser's. A player can edit the best score or the seals, and if two tabs save within a
  few milliseconds, one save may be lost. If the browser refuses to save, the page says so. The seals have a
  key of their own, so that a tab that's still running the game from before the grudges can't drop them.

No rule is left to a check at run time.

### Only tested

- **The words.** Each of the 42 slights has its culprit and its room written out again in a test, with
  a phrase that its jeer, its caption and its apology must have and no other slight's may. The eight
  clues have such phrases too, and the people's and rooms' names are listed. The news is compared with
  a diary of generated evenings.
- **What the page shows.** Page tests compare every caption, the score, the stakes, the cards' points,
  the ploys' forecasts and the saved best with an onlooker's notes. They do so for generated short
  evenings, and for seven chosen ones that between them show every slight and every clue. Each goes on to
  its missed chance, where the cards and the plaque must say "would have" of just what didn't happen. The
  chart, the name plates and the speech bubbles are read back for one or two evenings only, and evening 3's
  sums were also done by hand.
- **Presses.** Slow clicks are tried on the four buttons in eight random playings, and clicks that are called
  off on every button of an evening. Every button of two endings is tapped and clicked just after a switch.
- **That the four buttons hold still.** They're measured at every tick of one evening on two narrow phones,
  at eight moments of four playings in twelve windows each, and on a page that has been scrolled.
- **That a forecast is exact.** For generated evenings and moments, the people in it are compared with
  those whom the ploy then reaches. The three buttons are read back through two whole evenings.
- **That things do happen:** the staff move and commit slights, each accident happens once, clues get
  passed on, a ploy brings people to look, someone who guesses makes amends for everything, moves are
  allowed once the player has settled, and a reveal's score and seal get saved.
- **That every hint wins gold.** Each is followed at every tick of its stretch, so no case is left out.
  If the staff are retuned, that test fails, and rules/hints.stet needs new stretches.
- **What a grudge shows.** The names and numbers in each kind of failure, the seal on the cloak's button,
  the stamp, the list and the links are read back for chosen evenings. The chart's marks are compared
  with a real reveal at every tick, for generated grudges and ploys.
- **"Show me".** For generated evenings, grudges and ploys, the best chance is compared with a real reveal
  at that tick. When the button is offered, that it shows the chart's chance, the plaque, the cards, the
  keyboard and that your own ending comes back as it was are read back for chosen evenings. That the
  picture comes into sight is measured in four windows.
- **The last picture.** Where people stand, and that every bubble is inside the frame, is checked at
  every moment of generated evenings. The drawings themselves are measured in Chromium, for 19 endings.
- **The sideways layout.** It's measured in Chromium on both sides of each size at which the layout
  changes. Those sizes were found with Liberation Serif, and with no scroll bar.
  A grudge is measured at the same sizes with the longest demand, and on five upright phones.
  That bubbles stay in sight and apart, either way up, is checked at every moment of generated evenings.
  On upright phones they're measured for two crowds.
- Where the walls and ladders divide the rooms, and that the chart's replay matches the evening as played.
- The clock's pace. How long to wait after a late timer is tested apart from the page, since a page
  test's timers are never late. The two together were timed by hand.
- The keys, what Tab reaches, what starts or ends a pause, "your best yet", two tabs at once, a tab
  that missed another's save, the link, and fitting small windows.

The drawings were checked by eye. The tunes play in tests without an error. A check by hand found that
they don't clip and that the switch silences them, but nobody has listened to them.

The owner has accepted five of these limits: the older copy that could be put back, the save lost between
two tabs, the best score that a player can edit, the pace that's timed by hand, and the unheard tunes.

## The code

In site/src:

- rules/ is the game, with its claims, and has no vars or views. Start at evening.stet. The
  grudges' terms are in grudges.stet, and their demands in seals.stet. facts.stet says which parts of a
  caption really happened.
- words/ has what everyone says, art/ draws the inn, and ui/ has the controls and the ending.
  ui/screen.stet says which windows get the sideways layout, and which show only part of the inn.
- game.stet and saved.stet hold the page's state. app.stet puts the page together, and has the claims
  about its handlers and tasks.

The page uses Stet's look, icons, dialog and shortcuts. It leaves out extra/data_table, because the
staff's cards, the captions and the seven grudges aren't rows to sort or filter, and tooltips, because
what a button does is written on it, where a finger can see it too.
