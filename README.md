# The King Orders Soup

You are a king in a shabby cloak, at an inn with dreadful service. Seven staff fawn on the rich
guests and pile up slights against you. Throw off your cloak when the most offenders can see, and
enjoy the tableau, captioned with what each of them did. An evening lasts two minutes.

It's a web page of HTML and SVG, written in Stet. Stet's pages are experimental, and this one has
only been tried in Chromium.

    stet run --watch    # serves it at http://127.0.0.1:8080
    stet test           # needs Node 22.15 or later, and Chromium
    stet prove
    stet release        # writes the site to site/dist

## How to play

- **Space** throws off the cloak. Only people in the bright hall and gallery see the crown. Each of
  their slights scores 10 to 30, and each person caught mid-insult adds 25.
- **1, 2 and 3** are ploys: order soup, hum the anthem, drop a coin. Each works once, and brings
  whoever hears of it to look at you. But each is also a clue. All three are heard in the hall. The
  soup also carries to the kitchen, the coin to the parlor, and the anthem to every room upstairs.
- You let five more clues slip by accident. Those are noticed in the hall alone, and not even from
  the gallery. Any clue can be noticed for two and a half seconds.
- The staff pass clues on by gossip, to others in the same room. Whoever collects enough of them
  guesses, stops being rude, and makes amends for one slight after another.
- **P** pauses. There's a button for everything too. At midnight it's too late, and you score nothing.

Afterward a chart shows what every other moment would have scored, with the same ploys. An address
such as `?evening=3` always gives the same evening. The browser keeps your best score.

## Where the brief was silent

- A slight scores nothing once amends are made for it. Its caption still lists it, struck out.
- The bonus for catching someone is a flat 25, since doubling the slight would score it twice.
- A slight behind the King's back, such as a sock in the soup, counts like any other.
- People who missed the reveal get a dimmed caption, with no points.
- The King can't summon anybody, since only clues may change what the staff do. So a ploy is just a
  loud clue.

## The rules that it keeps

These are proved, for every evening and whatever the player does.

- **Each slight belongs to one person, and scores at most once, only if they see the reveal.** A slight
  is only ever recorded against its owner, and only once. A person's points are exactly their
  slights that still stand plus any bonus if they're in the hall or the gallery at the reveal, and
  nothing otherwise. The score is the sum of the captions' points.
- **Staff change their behavior only because of clues.** At each tick, a person either does exactly what
  they'd have done with nobody else in the inn, or learns one new clue. That clue is one that the
  King is giving within their range, or one known to the teller, who is in the same room. A ploy does
  nothing but give a clue. A person is contrite exactly when they know enough clues to guess, and
  nobody else makes amends.
- **The captions list only what happened.** Everyone starts with a clean record. It gains a slight or
  amends only at the tick when they begin it, and a caption's list is that record. A guess is put down
  only to clues that the person learned.
- **The tableau is frozen.** After the reveal or midnight, a tick changes nothing.

These are only tested.

- Which rooms each ploy carries to, that clues do get noticed and passed on, that a ploy brings people
  to look, and that someone who guesses goes on to make amends for everything.
- All that the page shows: the figures, the captions' words and times, the speech bubbles, the ploys'
  forecasts and the chart. Page tests read these back for an evening whose sums were done by hand.
- The keys, pausing, the saved score, the link, and fitting a phone.

The drawings were checked by eye. The tunes play in tests without an error, but nobody has listened
to them.

## The code

In site/src:

- rules/ is the game, with its claims, and has no vars or views. Start at evening.stet.
- words/ has what everyone says, art/ draws the inn, and ui/ has the controls and the ending.
- game.stet holds the page's state, and app.stet puts the page together.

The page uses Stet's look, icons, dialog and shortcuts. It leaves out extra/data_table, because the
staff's cards and captions aren't rows to sort or filter, and tooltips, because what a button does is
written on it, where a finger can see it too.
