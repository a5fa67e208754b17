# Reviews

## 2027-01-09, of 646e7f8

Two small bugs, both of layout. I found no wrong score, caption or seal, no lost save and no panic.
Times count from "Ask for a table".

### What I tried

I played the built site in Chromium, with its own key, mouse and touch events. No real phone was tried.

- The ticket's cases, and 42 random playings of evenings and all seven grudges, with ploys at the edge of
  the King's rest and reveals at the edge of closing. The stakes, the promised seal, the score and the cards
  always agreed. In the 26 with "Show me", the chance matched a real reveal at that moment, and looking
  changed neither my ending nor the save.
- All 9,999 evenings, five ways each, at their crowded moments. By the layout's own figures, no bubble in the
  hall or the gallery left the frame or overlapped another, or met the King at a reveal.
- Three tabs earning seals at once, full and blocked storage, odd links, double presses, and the pace in real
  time, which also held with the processor slowed sixfold.
- Windows from 320 by 568 to 1366 by 768, paused and playing, with and without a scroll bar.

### Bugs

1. **On an upright phone, a pause hides what's said in the gallery.**
   - Input: `?evening=3` at 320 by 568, no ploy, and Pause at 72 s.
   - Right: Dot's "This rug needs a good shake." is whole. README.md says that an upright phone shows the
     hall and the gallery "with their bubbles whole, as a sideways one does". At 568 by 320 it is whole.
   - Seen: "Paused. Carry on" covers the bubble, and neither line can be read. At 360 by 740 it covers the
     first line, and at 390 by 844 the top of that line.
2. **Where a scroll bar takes up room, some short windows don't fit.** These have Chromium's usual desktop
   scroll bar, which is 15 pixels wide.
   - Input: open `?evening=3` at 1024 by 510, or at 1185 by 484.
   - Right: "Ask for a table" is in sight, as README.md promises for any window that's wider than it is tall.
     With the scroll bar hidden, it is.
   - Seen: half of the button is below the window, and the cut runs through its words. That holds from 1014
     to 1028 wide at the first height, and from 1185 to 1199 at the second.
   - Likewise at 1066 by 600, at 66 s, the anthem's "1 would guess!" hangs out of its button.

### For the owner to decide

I left out the limits that the owner has already accepted.

- **Should a slow second tap on "Show me" be able to throw the ending away?** At 390 by 844, play grudge 2
  with the soup at 30 s and the cloak off at 31 s, scroll to the bottom, and tap "Show me" twice, half a second
  apart. The scroll brings "Another evening" under the finger, and a new evening begins. Both pictures are
  gone, though the score is kept. A quick double tap is ignored, as it should be.
- **Should the page bring its own font?** README.md says that another font "may want a few pixels more". With
  DejaVu Serif forced, which is a wide one, grudge 7 at 568 by 320 with the coin at 79 s is worse than that at
  83 s: the buttons cover "Gold at 675" and the soup's "4 would guess!". The four fonts that the page
  prefers to Liberation Serif weren't here to try.
- **Should name plates stay whole on a phone, as bubbles do?** At that same moment, at 390 by 844, the edge
  cuts off Orlando's points. His card has them.
- **Should a forecast fit its button on the narrowest upright phone?** At 320 by 568, in evening 3 at 66 s,
  "1 would guess!" hangs out of all three.
- **Should a link say when its evening doesn't exist?** `?evening=12345` and `?evening=0` give a different
  evening each time, without a word. README.md doesn't say that evenings run from 1 to 9999.
- **Should the address follow the grudge?** After `?grudge=1` and "Next grudge", a reload opens grudge 1 again.

### What's called proved

Two rules in README.md said more than their claims, and I've corrected its words. In a scratch copy, every
claim was still proved with both of these slips planted:

- A forecast that looks 30 seconds past the end of its ploy. No claim ties whom it counts to what then happens.
- A saved.stet that records the score and the seal of another moment than the reveal that it's handed.

## 2027-01-09, second review, of f5522f4

Four bugs. The first three can cost the player their one press. I found no wrong score, caption or seal, no
lost save and no panic. The code hasn't changed since the review above, so its two bugs are still open.

### What I tried

I played the built site in Chromium, mostly on a stepped clock, and looked where the review above didn't.
Phones, keyboard layouts and high contrast were emulated. I didn't check what README.md calls proved again.

- Presses that last across a tick or are called off, clicks on things that aren't buttons, and whether the
  buttons hold still through an evening, in nine windows.
- High contrast, reduced motion, larger text, other keyboard layouts, upright tablets and short upright phones.
- A tab of the real build from before the grudges beside today's, leaving the page and coming Back, and
  "Copy a link" over plain HTTP. Nothing saved was lost. Sixty evenings in one tab leaked nothing to speak of.
- 8,787 ploys in 3,000 evenings, through the rules alone. Every forecast named just the people who then heard
  and guessed. Those who heard, and didn't guess, came to stare within 13 seconds.

### Bugs

1. **A mouse click on "Throw off the cloak" can be lost, just as a seal comes within reach.**
   - Input: `?grudge=7` at 1366 by 768, with the coin at 79 s. Rest the pointer on the words "no seal" in the
     cloak's button. Press the mouse at 82.9 s, and let go at 83 s, as in an ordinary click.
   - Right: the cloak comes off, for 730 and a gold seal. It does if the same click is on the number just
     above those words, or is a finger's tap.
   - Seen: nothing happens. The button says "730, gold seal", and the evening runs on.
   - On the real clock too: in `?grudge=1`, a click of 105 ms on "no seal", from 15 s to 15.1 s, was lost.
   - Likewise in `?evening=3`, for a click on "1 mid-insult!" from 74.4 s to 74.5 s, and one on the coin's
     "1 would guess!" from 98.7 s to 98.8 s, which drops no coin. Each time, the words under the pointer
     went while the mouse was down.
2. **After a click on a ploy is called off, Space spends that ploy, and the cloak stays on.**
   - Input: `?evening=3` at 1366 by 768. At 72 s, press the mouse on "Drop a coin", think better of it, slide
     off the button and let go. No coin drops. Press Space at 73.9 s.
   - Right: the cloak comes off, for 545. README.md and the cloak's button both say that Space does that. The
     keyboard was never moved to the coin, and the coin has no focus ring.
   - Seen: the coin drops and says "Used", and the evening runs on. The crown is worth 520 by 74.2 s.
3. **On a narrow upright phone the ploys jump about, so a tap meant for one can end the evening.**
   - Input: `?evening=3` at 320 by 568. At 10.2 s, aim at the words "Drop a coin" (264 across, 487 down), and
     tap there half a second later.
   - Right: the coin drops, as it does if that tap comes at once. The player hasn't scrolled or turned anything.
   - Seen: the cloak comes off at 7:26, for 140. In that half second its button grew by 38 pixels, and took
     the place of the ploys' names. With no ploy, the ploys move 37 times in that evening. At 344 wide they
     move 22 times, by 9 pixels. At 360, 375 and 390 they hold still.
4. **In high contrast, the cards show that nobody knows any clue.**
   - Input: `?evening=3` with forced colors, as in Windows' contrast themes, at 73.9 s.
   - Right: Nell has three of her four pips filled, and everybody has at least one, as in ordinary colors.
   - Seen: every pip on all seven cards is empty. The clock's bar is invisible too, and at an ending the
     chart's key has no mark for "what the crown was worth", "had you waited" or "your moment".

### For the owner to decide

- **Should a slow second tap on "Back to my moment" be able to throw the ending away?** It's the twin of the
  question on "Show me" above. At 390 by 844, in the ticket's case 1, that button gives way to "Replay this one".
  A second tap 0.6 s after the first starts the evening again. One after 0.35 s is ignored.
- **Should a short upright phone show the forecasts?** At 375 by 553, about what a small phone has left between
  its browser's bars, grudge 7 at 83 s has the ploys' names in sight and their forecasts below the screen.
- **Should an upright tablet get the close-up?** At 641 by 900 the bubbles' lettering is 7.2 pixels, at 673 by
  841 it's 7.5, and at 640 wide it's 14.3. README.md promises 8.8 only in a window that's wider than it is tall.
- **Should the layout allow for larger text?** With the browser's font size at 24, at 1366 by 650, "Ask for a
  table" opens wholly below the window. At 20 it fits.
- **Should the keys go by their place on the keyboard?** On a French one, the 1 key does nothing without Shift.
  On a Russian one, the P key doesn't pause.
