# Reviews

## 2027-01-09, of 646e7f8

Two small bugs, both of layout. I found no wrong score, caption or seal, no lost save and no panic.
Times count from "Ask for a table".

### What I tried

I played the built site in Chromium, with its own key, mouse and touch events. No real phone was tried.

- The ticket's cases, and 42 random playings of evenings and all seven grudges, with ploys at the edge of
  the King's rest and reveals at the edge of closing. The stakes, the promised seal, the score and the cards
  always agreed. In the 26 with "Show me", the chance matched a real reveal at that moment, and looking
  changed neither my ending nor the save.
- All 9,999 evenings, five ways each, at their crowded moments. By the layout's own figures, no bubble in the
  hall or the gallery left the frame or overlapped another, or met the King at a reveal.
- Three tabs earning seals at once, full and blocked storage, odd links, double presses, and the pace in real
  time, which also held with the processor slowed sixfold.
- Windows from 320 by 568 to 1366 by 768, paused and playing, with and without a scroll bar.

### Bugs

1. **On an upright phone, a pause hides what's said in the gallery.**
   - Input: `?evening=3` at 320 by 568, no ploy, and Pause at 72 s.
   - Right: Dot's "This rug needs a good shake." is whole. README.md says that an upright phone shows the
     hall and the gallery "with their bubbles whole, as a sideways one does". At 568 by 320 it is whole.
   - Seen: "Paused. Carry on" covers the bubble, and neither line can be read. At 360 by 740 it covers the
     first line, and at 390 by 844 the top of that line.
2. **Where a scroll bar takes up room, some short windows don't fit.** These have Chromium's usual desktop
   scroll bar, which is 15 pixels wide.
   - Input: open `?evening=3` at 1024 by 510, or at 1185 by 484.
   - Right: "Ask for a table" is in sight, as README.md promises for any window that's wider than it is tall.
     With the scroll bar hidden, it is.
   - Seen: half of the button is below the window, and the cut runs through its words. That holds from 1014
     to 1028 wide at the first height, and from 1185 to 1199 at the second.
   - Likewise at 1066 by 600, at 66 s, the anthem's "1 would guess!" hangs out of its button.

### For the owner to decide

I left out the limits that the owner has already accepted.

- **Should a slow second tap on "Show me" be able to throw the ending away?** At 390 by 844, play grudge 2
  with the soup at 30 s and the cloak off at 31 s, scroll to the bottom, and tap "Show me" twice, half a second
  apart. The scroll brings "Another evening" under the finger, and a new evening begins. Both pictures are
  gone, though the score is kept. A quick double tap is ignored, as it should be.
- **Should the page bring its own font?** README.md says that another font "may want a few pixels more". With
  DejaVu Serif forced, which is a wide one, grudge 7 at 568 by 320 with the coin at 79 s is worse than that at
  83 s: the buttons cover "Gold at 675" and the soup's "4 would guess!". The four fonts that the page
  prefers to Liberation Serif weren't here to try.
- **Should name plates stay whole on a phone, as bubbles do?** At that same moment, at 390 by 844, the edge
  cuts off Orlando's points. His card has them.
- **Should a forecast fit its button on the narrowest upright phone?** At 320 by 568, in evening 3 at 66 s,
  "1 would guess!" hangs out of all three.
- **Should a link say when its evening doesn't exist?** `?evening=12345` and `?evening=0` give a different
  evening each time, without a word. README.md doesn't say that evenings run from 1 to 9999.
- **Should the address follow the grudge?** After `?grudge=1` and "Next grudge", a reload opens grudge 1 again.

### What's called proved

Two rules in README.md said more than their claims, and I've corrected its words. In a scratch copy, every
claim was still proved with both of these slips planted:

- A forecast that looks 30 seconds past the end of its ploy. No claim ties whom it counts to what then happens.
- A saved.stet that records the score and the seal of another moment than the reveal that it's handed.
